// Tells from how a list's figures are written whether their points may mark thousands.

// How a figure is written. `grouped` could be a whole number with a point between its thousands,
// such as 1.200, and `short` is one with too few digits to need a point.
pub type Spelling = blank | short | grouped | other

pub fn Spelling.of(cell: Str) -> Spelling {
  if is_blank(cell) { return :blank }

  (whole, decimals) = cell.trim().cut('.')
  if not is_digit_group(whole) { return :other }

  rest = decimals else return :short
  if not whole.starts_with("0") and rest.size == 3 and is_digit_group(rest) {
    :grouped
  } else {
    :other
  }
}

fn is_digit_group(text: Str) -> Bool {
  1 <= text.size <= 3 and text.bytes.all(byte => byte.is_digit())
}

pub fn is_blank(cell: Str) -> Bool { cell.trim().is_empty() }

// A single figure such as 0.540, 1.5 or 1200 shows that the list's points are decimal ones.
pub fn may_mark_thousands(spellings: [Spelling]) -> Bool {
  spellings.has(:grouped) and not spellings.has(:other)
}

pub proof fn may_mark_thousands_ignores_order(one: [Spelling], other: [Spelling]) {
  require is_permutation(one, other)

  claim may_mark_thousands(one) == may_mark_thousands(other)
}
