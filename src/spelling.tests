import ./samples { read_listing }

fn figures_may_mark_thousands(figures: [Str]) -> Bool {
  text = "size,last_year\n" + figures.map(figure => "1,{figure}\n").join("")
  read_listing(text, fill_blanks: true).may_mark_thousands
}

test "a point may mark thousands if it has one to three digits before it, and three after" {
  figure = each("1.200", "1.000", "72.090", "999.999", " 1.200\t")
  expect figures_may_mark_thousands([figure])
}

test "a blank or a figure of up to three digits leaves the question open" {
  figure = each("", " \t", "0", "7", "007", "999", " 540 ")
  expect figures_may_mark_thousands([figure, "1.200"])
  expect figures_may_mark_thousands(["1.200", figure])
  expect not figures_may_mark_thousands([figure, "5"])
}

test "any other figure shows that the points are decimal ones, wherever it is" {
  figure = each(
    "1200",
    "0540",
    "0.540",
    "01.200",
    "1.20",
    "1.2000",
    "1200.000",
    "1.",
    ".200",
    "+5",
    "-0",
    "+1.200",
    "1e3",
    "1.2e3",
    "1.200e0",
  )

  expect not figures_may_mark_thousands([figure])
  expect not figures_may_mark_thousands([figure, "1.200"])
  expect not figures_may_mark_thousands(["1.200", figure])
}
