// The list as a draw needs it: each lodging's name, and its cells with their exact bytes.
import csv
import system
import ./columns { find_column }
import ./lodgings { Lodging }

// The columns that a draw adds. Any that the list has already are from an earlier draw.
pub const draw_headings: List<Text> = ["draw_band", "draw_rank", "draw_status", "draw_weight"]

// `cells` is the lodging's row as CSV, with a comma after each cell.
pub data Entry { size: Size, name: List<u8>, cells: List<u8> }

// `headings` is written as an entry's cells are, after the list's byte order mark if it had one.
pub data Roster { headings: List<u8>, entries: List<Entry> }

pub type NameError = blank_name(line: Int) | repeated_name(first_line: Int, line: Int, name: Text)

pub fn NameError.message(self) -> Text {
  match self {
    :blank_name(line) => "line {line}: the name is blank"
    :repeated_name(first_line, line, name) =>
      "line {first_line} and line {line} both have the name \"{name}\""
  }
}

// There's an entry for each lodging, with its size.
pub spec fn matches_lodgings(entries: [Entry], listed: [Lodging]) -> Bool {
  entries.size == listed.size and every at, entry in entries { entry.size == listed[at].size }
}

const byte_order_mark = "\u{feff}"
const name_padding = ascii_set(" \t")
const needs_quotes = ascii_set(",\"\r\n")

// Reads a list for the second time. `listed` is what `Listing.parse` found in the same bytes.
pub fn Roster.parse(bytes: [u8], id_column: Str, listed: [Lodging]) -> Roster {
  claim if succeeds { matches_lodgings(result.entries, listed) }
  claim if succeeds { result.entries.all_distinct(entry => entry.name) }
  claim if succeeds {
    every entry in result.entries { entry.name.size > 0 }
  }

  // The CSV reader needs UTF-8. This escapes any other bytes, and `raw_name_bytes` restores them.
  text = system.decode_file_name(bytes)
  var reader = csv.reader(text, ',')
  header = reread_row(edit reader)

  // These are the headings that the other two columns were found among.
  names = header.map(heading => heading.utf8_lossy())
  name_at = find_column(names, id_column)
  is_kept = names.map(name => not draw_headings.has(name.trim()))

  var entries = List<Entry>(), lines = Map<List<u8>, Size>()
  for lodging in listed {
    invariant every entry in entries { lines.has(entry.name) }

    row = reread_row(edit reader)
    name = row[name_at].trim_chars(name_padding)
    if name.is_empty() { fail NameError.blank_name(reader.line) }
    if lines.get(name) is some(first_line) {
      fail NameError.repeated_name(first_line, reader.line, system.decode_file_name(name))
    }

    lines[name] = reader.line
    entries.push(Entry { size: lodging.size, name, cells: written(row, is_kept) })
  }

  headings = if bytes.starts_with(byte_order_mark) {
    concat([byte_order_mark, written(header, is_kept)])
  } else {
    written(header, is_kept, starts_output: true)
  }

  Roster { headings, entries }
}

// Returns the next row's cells with their exact bytes. The first reading refused any row that's
// bad.
fn reread_row(edit reader: csv.Reader) -> List<List<u8>> {
  has_row = reader.next() catch _ { false }
  if not has_row {
    panic("the list's second reading can't find a row that its first one did")
  }

  reader.row.map(cell => system.raw_name_bytes(cell))
}

// csv.Writer won't do, as it quotes every cell that begins with a byte order mark. Here that's only
// done where the cell would otherwise give the whole output one.
fn written(cells: [List<u8>], is_kept: [Bool], starts_output: Bool = false) -> List<u8> {
  var row = List<u8>()
  for at, cell in cells {
    if not is_kept[at] { continue }
    is_false_mark = starts_output and row.is_empty() and cell.starts_with(byte_order_mark)
    if is_false_mark or cell.any(byte => needs_quotes.has(byte)) {
      row.extend(concat(["\"", cell.replace("\"", "\"\""), "\""]))
    } else {
      row.extend(cell)
    }

    row.push(',')
  }

  row
}
