// Finds a list's columns by their headings.

// The headings of the two columns that a design is made from.
pub data Columns { size: Str, figure: Str }

pub type ColumnError = missing_column(Text) | repeated_column(Text)

pub fn ColumnError.message(self) -> Text {
  match self {
    :missing_column(heading) => "there's no column named \"{heading}\""
    :repeated_column(heading) => "there's more than one column named \"{heading}\""
  }
}

// Spaces around a name don't count.
pub fn find_column(headings: [Text], wanted: Str) -> Size {
  // The column has that name, and no other one does.
  claim if succeeds {
    result < headings.size
      and every at, heading in headings { (heading.trim() == wanted.trim()) == (at == result) }
  }

  name = wanted.trim()
  found = headings.find_where(heading => heading.trim() == name)
    else fail ColumnError.missing_column(wanted)
  if headings.find_last_where(heading => heading.trim() == name) != found {
    fail ColumnError.repeated_column(wanted)
  }

  found
}
