// What a draw prints, with --draw.
import random
import server/scenarios { CommandResult }
import ../samples { SmallCase }
import ./lists { csv_of, rows_of }
import ./messages { as_stderr, refusal, warnings_for_sizes }
import ./printed
import ./tool { run_on }

const ten_drawn = """
  name,size,last_year,draw_band,draw_rank,draw_status,draw_weight
  Pelican Lodge,8,1900,1,1,survey,3.500000
  Palm Cottages,4,700,1,2,survey,3.500000
  Harbor Lodge,6,1000,1,3,reserve,
  Sunset Inn,10,2100,1,4,reserve,
  Reef Inn,12,2400,1,5,reserve,
  Mango Lodge,8,1500,1,6,reserve,
  Coral Guesthouse,4,900,1,7,reserve,
  Heron Inn,15,3300,2,1,survey,1.000000
  Dune Resort,300,81000,2,2,survey,1.000000
  Lagoon Resort,180,40000,2,3,survey,1.000000

  """

test "a draw prints the list by band and rank" with scenarios {
  list = """
    name,size,last_year
    Reef Inn,12,2400
    Palm Cottages,4,700
    Dune Resort,300,81000
    Mango Lodge,8,1500
    Heron Inn,15,3300
    Coral Guesthouse,4,900
    Lagoon Resort,180,40000
    Harbor Lodge,6,1000
    Sunset Inn,10,2100
    Pelican Lodge,8,1900
    """

  expect run_on(list, "--budget 5 --bands 2 --draw 2027") == CommandResult { stdout: ten_drawn }
}

test "neither the rows' order nor an earlier draw's columns change a draw" with scenarios {
  list = """
    draw_status,name,size,last_year, draw_band
    survey,Pelican Lodge,8,1900,9
    survey,Sunset Inn,10,2100,9
    survey,Harbor Lodge,6,1000,9
    survey,Lagoon Resort,180,40000,9
    survey,Coral Guesthouse,4,900,9
    survey,Heron Inn,15,3300,9
    survey,Mango Lodge,8,1500,9
    survey,Dune Resort,300,81000,9
    survey,Palm Cottages,4,700,9
    survey,Reef Inn,12,2400,9
    """

  expect run_on(each(list, ten_drawn), "--budget 5 --bands 2 --draw 2027")
    == CommandResult { stdout: ten_drawn }
}

test "a draw keeps a spreadsheet's cells, and takes its names from any column" with scenarios {
  list = "\u{feff}code, beds ,name,nights,note\r\n"
    + " A1 ,4,Casa Niña,700.50,\"Quay 2, upstairs\"\r\n"
    + "a1, 5,Casa Niña,900,\"the \"\"old\"\" mill\"\r\n"
    + "007,7,Reef Inn,1300,\"gate code\n"
    + "ring twice\"\r\n"
    + "B2,6,\"Palm Lodge\",1000,\r\n"
    + "C3,90,Dune Hotel,20000,+351 21\r\n"
  expected = "\u{feff}code, beds ,name,nights,note,draw_band,draw_rank,draw_status,draw_weight\n"
    + "a1, 5,Casa Niña,900,\"the \"\"old\"\" mill\",1,1,survey,3.000000\n"
    + " A1 ,4,Casa Niña,700.50,\"Quay 2, upstairs\",1,2,reserve,\n"
    + "B2,6,Palm Lodge,1000,,1,3,reserve,\n"
    + "007,7,Reef Inn,1300,\"gate code\n"
    + "ring twice\",2,1,survey,1.000000\n"
    + "C3,90,Dune Hotel,20000,+351 21,2,2,survey,1.000000\n"

  columns = "--size-column beds --figure-column nights --id-column code"
  expect run_on(list, "--budget 3 --bands 2 {columns} --draw 'año 2027'")
    == CommandResult { stdout: expected }
}

test "a draw refuses a list without good names, which a report doesn't need" with scenarios {
  (list, message) = each(
    (
      "name,size,last_year\nSeaview,4,700\nReef Inn,12,2400\n Seaview ,30,6100\n",
      `line 2 and line 4 both have the name "Seaview"`,
    ),
    ("name,size,last_year\nSeaview,4,700\n ,12,2400\n", "line 3: the name is blank"),
    ("name,size,last_year\nAlba,3,540\n  ,4,820\nCoral,9,1750\n", "line 3: the name is blank"),
    ("size,last_year\n4,700\n12,2400\n", `there's no column named "name"`),
  )

  expect run_on(list, "--budget 2 --draw 2027") == refusal(message)
  expect run_on(list, "--budget 2 --id-column name").exit_code == 0
}

test "any draw follows its report, in any order of rows" (case: SmallCase, seed: u16)
    with scenarios {
  request = case.survey()
  var rng = random.new(seed)

  // The first lodging is never blank, and no size is 0, so that there's always a rate.
  var rows = rows_of(request).map(((size, figure)) => (size + 1, figure))
  for at in 1..rows.size {
    if rng.below(4) == 0 { rows[at].1 = "" }
  }

  list = csv_of(rows)
  var lines = list.lines()
  rng.shuffle(edit lines[1..])
  shuffled = lines.join("\n") + "\n"

  stderr = as_stderr(warnings_for_sizes(rows.map(row => row.0)))
  options = "--budget {request.budget} --bands {request.max_bands} --fill-blanks"
  expected = printed.draw_for(run_on(list, options).stdout, list, "{seed}")
  expect expected.count(",survey,") == request.budget
  for ordered in [list, shuffled] {
    expect run_on(ordered, "{options} --draw {seed}") == CommandResult { stdout: expected, stderr }
  }
}
