import csv
import ./lodgings { Lodging }
import ./samples { read_list }

// Each bit of `marks` puts a ditto mark in one cell: first, in the middle or last on its line.
test "no ditto marks lose a lodging, unless a pair has only a line break between them" {
  line_end = each("\n", "\r\n")
  for marks in 0..1 << 12 {
    cells = List.filled_by(12, at => if (marks >> at) % 2 == 1 { "\"" } else { "note" })
    var text = ""
    for at, (size, figure) in [("size", "last_year"), ("1", "10"), ("2", "20"), ("3", "30")] {
      text.add("{cells[3 * at]},{size},{cells[3 * at + 1]},{figure},{cells[3 * at + 2]}{line_end}")
    }

    listed = read_list(text) catch _ {
      expect marks != 0
      continue
    }

    everyone = List.filled_by(3, at => Lodging { size: at + 1, figure: F64(10 * (at + 1)) })
    expect listed == everyone or csv.rows(text, ',').any(row => row.has(line_end))
  }
}

test "a cell is taken for ditto marks by its two ends, a comma and a line break" {
  cell = each(",\n", "\n,", "\r,", ",\r", ",a\nb,", "\na,b\n", "\r\na,b\r\n", ",a\rb,")
  expect read_list("size,last_year,note\n1,1,\"{cell}\"\n") fails :ditto_marks(2)
}

test "a cell that lacks any of those is read" {
  cell = each("", ",", "\n", ",a,", "\r\na\r\n", "a,\n", ",\na", " \na,", "\na, ")
  expect read_list("size,last_year,note\n1,1,\"{cell}\"\n").size == 1
}

test "ditto marks are named before the faults that they cause, with the line where the row starts" {
  expect read_list("\nsize,\",a\n1,\",b\n") fails :ditto_marks(2)
  expect read_list("size,last_year\n\",10\n\",20\n") fails :ditto_marks(2)
  expect read_list(
    "size,last_year,a,b\n1,1,\"x\ny\",\n\n2,2,\"x\ny\",\"\n3,3,\",z\n"
  ) fails :ditto_marks(5)
}
