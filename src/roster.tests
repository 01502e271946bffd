import ./samples { read_list }

fn read_roster(bytes: [u8], id_column: Str = "name") -> Roster {
  Roster.parse(bytes, id_column, read_list(bytes.utf8_lossy()))
}

// Reads a list that has these cells in its column of names.
fn with_names(cells: [List<u8>]) -> Roster {
  read_roster(concat([
    "size,last_year,name\n",
    cells.map(cell => concat(["1,1,", cell])).join("\n"),
  ]))
}

fn names_of(cells: [Str]) -> List<Text> {
  with_names(cells.map(cell => copy cell.bytes)).entries.map(entry => entry.name.utf8_lossy())
}

test "each lodging has its own size, name and cells" {
  roster = read_roster("size, code ,last_year\r\n4, A1 ,7.50\r\n\r\n 9,\"B2\",8", "code")
  expect roster.headings == "size, code ,last_year,".bytes
  expect roster.entries == [
    Entry { size: 4, name: "A1".bytes, cells: "4, A1 ,7.50,".bytes },
    Entry { size: 9, name: "B2".bytes, cells: " 9,B2,8,".bytes },
  ]
}

test "only plain spaces and tabs are taken from around a name" {
  expect names_of([" \tSea  Inn\t ", "\u{a0}", "\"\n\"", "\u{c}a"])
    == ["Sea  Inn", "\u{a0}", "\n", "\u{c}a"]
}

test "the column of names has to be there just once" {
  expect read_roster("size,last_year\n1,1") fails :missing_column("name")
  expect read_roster("name,size,last_year, name\na,1,1,b") fails :repeated_column("name")
}

test "a heading in UTF-8 is found, even if the names aren't in UTF-8" {
  expect read_roster(concat(["size,last_year,código\n1,1,", [0xe9]]), "código").entries[0].name
    == [0xe9]
}

test "a blank name is refused, with its line" {
  expect names_of(["\"two\nlines\"", each("", " \t", `""`)]) fails :blank_name(4)
}

test "a repeated name is refused, with both lines" {
  expect names_of(["Reef", "Café", "\"two\nlines\"", "\" Café\t\""]) fails :repeated_name(
    3,
    6,
    "Café",
  )
}

test "names are compared byte for byte" {
  expect names_of(["a", "A", "7", "007", "é", "e\u{301}"]).size == 6

  // The first two are Latin-1. A lossy decoding makes them the third, and our own the last two.
  names = [[0xe9], [0xe8], concat(["\u{fffd}"]), concat(["\u{10fee9}"]), concat(["\u{10fee8}"])]
  expect with_names(names).entries.map(entry => entry.name) == names
  expect with_names([[0xe9], [0xe9]]) fails :repeated_name(2, 3, _)
}

test "a cell is quoted only for a comma, a quote or a line break" {
  cell = each(`"a,b"`, `"a""b"`, "\"a\rb\"", "\"a\r\nb\"", " a ", "=1+1", "\u{feff}a", `\.`, "")
  expect read_roster("note,name,size,last_year\n{cell},\"x\",1,1").entries[0].cells
    == "{cell},x,1,1,".bytes
}

test "any bytes are kept, in a heading or a cell" (bytes: List<u8>) {
  // The comma is there so that it has to be quoted, and the x so that it can't be ditto marks.
  cell = concat(["\"", bytes.replace("\"", "\"\""), ",x\""])
  roster = read_roster(concat([cell, ",name,size,last_year\n", cell, ",x,1,1\n"]))
  expect roster.headings == concat([cell, ",name,size,last_year,"])
  expect roster.entries[0].cells == concat([cell, ",x,1,1,"])
}

test "an earlier draw's columns are left out, wherever they are" {
  header = "draw_weight,name, draw_band ,size,draw_rank,Draw_rank,draw_band,last_year,draw_status"
  roster = read_roster("{header}\n2.5,x,1,4,7,keep,1,90,survey")
  expect roster.headings == "name,size,Draw_rank,last_year,".bytes
  expect roster.entries[0].cells == "x,4,keep,90,".bytes
}

test "the headings start with a byte order mark only if the list did" {
  (before, after) = each(
    ("\u{feff}a", "\u{feff}a"),
    ("\u{feff}\"a,b\"", "\u{feff}\"a,b\""),
    ("\u{feff}draw_band,a", "\u{feff}a"),
    ("\u{feff}\u{feff}a", "\u{feff}\u{feff}a"),
    ("a,\u{feff}b", "a,\u{feff}b"),
    ("\"\u{feff}a\"", "\"\u{feff}a\""),
    ("draw_band,\u{feff}a", "\"\u{feff}a\""),
  )

  expect read_roster("{before},name,size,last_year\n").headings
    == "{after},name,size,last_year,".bytes
}
