import ./listing { Listing }
import ./lodgings { Lodging }
import ./samples { read_list }

test "the columns are found by name, and the others are ignored" {
  text = "\u{feff}last_year,name, size\r\n310.5,\"Sea, Sun\", 4 \r\n\r\n0,Camp,0\r\n"
  expect read_list(text) == [Lodging { size: 4, figure: 310.5 }, Lodging { size: 0, figure: 0.0 }]
}

// There are few headings, so that columns often share one.
table OtherHeading | heading: Str {
  note             | "note"
  empty            | ""
  space            | " "
  not_utf8         | "\u{fffd}"
  similar          | "size 2"
  quoted           | "last_year,\n\"size\""
}

fn looks_like_ditto_marks(cell: Str) -> Bool {
  separators = [",", "\r", "\n"]
  ["\r", "\n"].any(line_break => cell.contains(",") and cell.contains(line_break))
    and separators.any(separator => cell.starts_with(separator))
    and separators.any(separator => cell.ends_with(separator))
}

test "other columns make no difference, short of ditto marks" (
  others: List<(OtherHeading, Text)>,
  a: u8,
  b: u8,
) {
  var columns = others.map(((other, cell)) => ("{other.heading}", cell))
  columns.insert(Int(a) % (columns.size + 1), ("size", "4"))
  columns.insert(Int(b) % (columns.size + 1), ("last_year", "310.5"))

  var writer = csv.Writer.for_programs(',')
  writer.write_row(columns.map(column => column.0))
  writer.write_row(columns.map(column => column.1))
  text = writer.take_text()
  if others.any(other => looks_like_ditto_marks(other.1)) {
    expect read_list(text) fails :ditto_marks(_)
  } else {
    expect read_list(text) == [Lodging { size: 4, figure: 310.5 }]
  }
}

test "a figure keeps all of its decimals" {
  text = "size,last_year\n1,0.1\n2,1234567.891234\n3,2.5e-7\n4,.75\n"
  expect read_list(text).map(lodging => F64(lodging.figure)) == [0.1, 1234567.891234, 2.5e-7, 0.75]
}

test "a zero with a minus sign is read as 0" {
  expect read_list("size,last_year\n1,-0.00\n")[0].figure.bits() == 0
}

test "rows that are alike are different lodgings" {
  expect read_list("size,last_year\n2,7\n2,7\n") == List.filled(2, Lodging { size: 2, figure: 7.0 })
}

test "a missing column is named" {
  expect read_list("size,nights\n1,2\n") fails :missing_column("last_year")
  expect read_list("") fails :missing_column("size")
}

test "a column can be named just as the list spells it, with its spaces" {
  expect Listing.parse("beds ,nights\n3,90\n", Columns { size: "beds ", figure: "nights" }).lodgings
    == [Lodging { size: 3, figure: 90.0 }]
}

test "a size has to be a count" {
  cell = each("", "-1", "2.5", "ten", "72057594037927937")
  expect read_list("size,last_year\n1,1\n{cell},1\n") fails :bad_size(3, _)
}

test "a figure has to be a number in range" {
  cell = each("", "-99", "n/a", "nan", "inf", "1e16", "\"1,200\"")
  expect read_list("size,last_year\n1,{cell}\n") fails :bad_figure(2, _)
}

test "a short row isn't skipped" {
  expect read_list("size,last_year\n1,1\n2\n") fails :not_csv(csv.ParseError { line: 3, .. })
}

// The comma in this name would otherwise make it a lodging of size 12, with a figure of 3.
test "a long row isn't read from the wrong columns" {
  expect read_list("name,size,last_year\nQuay Street, 12,3,90\n") fails :not_csv(csv.ParseError {
    line: 2,
    kind: :wrong_cell_count,
  })
}
