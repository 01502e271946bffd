import ./rows { RowError }
import ./samples { read_listing }

fn filled_figures(rows: Str) -> List<F64> {
  read_listing("size,last_year\n{rows}", fill_blanks: true).lodgings
    .map(lodging => F64(lodging.figure))
}

test "a blank is its size times the rate of all the given figures together" {
  blank = each("", "  ", "\t", `""`)
  expect filled_figures("5,{blank}\n1,0\n3,7\n0,3\n0,{blank}") == [12.5, 0.0, 7.0, 3.0, 0.0]
}

test "only a blank is filled in, and only a blank's message suggests that" {
  cell = each("n/a", "-", "-1", "\u{a0}")
  expect filled_figures("1,5\n1,{cell}") fails :bad_figure(3, _)
  expect not RowError.bad_figure(3, cell).message().contains("--fill-blanks")
  expect RowError.bad_figure(3, " ").message().contains("--fill-blanks")
}

test "given figures with no size give no rate, which only matters to a blank" {
  expect filled_figures("0,300\n\n0,\n7,") fails :no_rate(4)
  expect filled_figures("7,") fails :no_rate(2)
  expect filled_figures("0,300") == [300.0]
}

test "a filled figure can reach the limit, but not pass it" {
  size = each(1..50)
  expect filled_figures("{size},1e15\n{size},") == [1e15, 1e15]
  expect filled_figures("{size},1e15\n{size},\n{size + 1},") fails :filled_too_large(4)
}

test "sizes can add up to more than an Int holds" {
  largest = 1 << 56
  expect filled_figures("{largest},6\n".repeat(200) + "{largest},").last() == 6.0
}

// Added up in these two orders, the figures differ in the last bit.
test "the order of the list doesn't change a filled figure" {
  expect filled_figures("1,\n1,0.1\n0,0.2\n0,0.3")[0]
    == filled_figures("1,\n0,0.3\n0,0.2\n1,0.1")[0]
}
