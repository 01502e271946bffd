// Which lists are read, and which are refused.
import server/scenarios { CommandResult, run_command }
import ./lists { guesthouses_and_resorts }
import ./messages { refusal }
import ./tool { run_on, with_list }

test "a name in Latin-1 doesn't spoil the list" with scenarios {
  latin = concat([guesthouses_and_resorts, "\nCaf", [0xe9], ",3,180\n"])
  expect run_on(latin, "--budget 4").stdout.starts_with("Surveying 4 of 9 lodgings.")
}

test "columns that aren't read can share a name" with scenarios {
  // The second pair are different Greek words in Windows-1253, but alike once they're made UTF-8.
  headings =
    each(concat(["note,note"]), concat([[0xcd, 0xe7, 0xf3, 0xdf, ',', 0xd0, 0xfc, 0xeb, 0xe7]]))
  notes = concat(["size,last_year,", headings, "\n1,10,a,b\n2,30,c,d\n"])
  plain = "size,last_year\n1,10\n2,30\n"
  expect run_on(notes, "--budget 1") == CommandResult { stdout: run_on(plain, "--budget 1").stdout }
}

test "a list that can't be used is refused, with the reason" with scenarios {
  with_list("", () => {
    expect run_command("x --budget 1") == refusal(`"x": no such file or folder`)
  })

  beds = "beds,nights\n3,90\n5.5,70\n"
  expect run_on(beds, "--budget 1") == refusal(`there's no column named "size"`)
  expect run_on(beds, "--budget 1 --size-column beds --figure-column nights")
    == refusal(`line 3: the size "5.5" isn't a whole number from 0 to 2^56`)
  expect run_on("size,last_year\n3,90\n5,\n", "--budget 1") == refusal(
    `line 3: the figure "" isn't a number from 0 to 10^15. `
      + "To fill it in from the size, use --fill-blanks"
  )
  expect run_on("size,last_year\n3,90\n5\n", "--budget 1")
    == refusal("line 3: a row has a different number of cells than the header")
}

test "a list with two columns of figures is refused, however they're spaced" with scenarios {
  space = each(" ", "")
  twice = each(
    "last_year,size,{space}last_year\n10,1,500\n30,2,700\n",
    "name,size,last_year,{space}last_year\nAlba,3,540,510\nBrisa,4,820,790\n",
  )

  expect run_on(twice, "--budget 1") == refusal(`there's more than one column named "last_year"`)
}

test "ditto marks that would swallow a lodging are refused, with the line" with scenarios {
  list = """
    name,size,last_year,town
    Alba,3,540,Porto Novo
    Brisa,4,820,"
    Coral,6,970,"
    Duna,9,1750,Vila Alta
    Estrela,14,2430,Praia

    """

  draw_option = each("", "--draw 2027")
  outcome = run_on(list, "--budget 2 {draw_option}")
  expect outcome.exit_code == 2 and outcome.stdout == ""
  expect outcome.stderr.starts_with("size-bands: line 3: ")
  expect outcome.stderr.contains("ditto marks")
}

test "addresses on several lines, and ditto marks that a spreadsheet saved, are kept"
    with scenarios {
  list = [
    "name,size,last_year,address\n",
    "Alba,3,540,\"Quay 2, upstairs,\nOld Town, Porto Novo,\n\"\n",
    "Brisa,4,820,\"\"\"\"\n",
    "Coral,6,970,\"\"\"\"\n",
    "Duna,9,1750,\"\nVila Alta\n\"\n",
    "Estrela,14,2430,\", Praia,\"\n",
  ].join("")

  expected = [
    "name,size,last_year,address,draw_band,draw_rank,draw_status,draw_weight\n",
    "Brisa,4,820,\"\"\"\",1,1,survey,3.000000\n",
    "Coral,6,970,\"\"\"\",1,2,reserve,\n",
    "Alba,3,540,\"Quay 2, upstairs,\nOld Town, Porto Novo,\n\",1,3,reserve,\n",
    "Duna,9,1750,\"\nVila Alta\n\",2,1,survey,1.000000\n",
    "Estrela,14,2430,\", Praia,\",2,2,survey,1.000000\n",
  ].join("")

  expect run_on(list, "--budget 3 --bands 2 --draw 2027") == CommandResult { stdout: expected }
}
