import codec

// This is what `printf '2027:Reef Inn' | sha256sum` prints.
test "a lot is the hash of the seed, a colon and the name" {
  expect codec.hex(lot("2027", "Reef Inn"))
    == "e5b68467607d5c6171e0db57bfe155f413b2a75c64ea9e6ff2588097f382d1a6"
}

fn weight_text(members: Size, sample: Size) -> Text {
  weight(Band { smallest: 0, largest: 0, members, sample }).text()
}

test weight_text {
  3, 3         => "1.000000"
  4, 3         => "1.333333"
  5, 3         => "1.666667"
  129, 128     => "1.007813"  // This is exactly halfway, and the digit below is even.
  641, 640     => "1.001563"  // So is this, and no float holds it exactly.
  1_234_567, 1 => "1234567.000000"
}

// With the seed "s", sha256sum puts these in the order c, d, e, b, a.
test "each band is ranked by rising lot, and its first lodgings are surveyed" {
  entries = [("a", 4), ("b", 5), ("c", 9), ("d", 0), ("e", 4)].map(((name, size)) => {
    Entry { size, name: name.bytes, cells: [] }
  })

  bands = [
    Band { smallest: 0, largest: 4, members: 3, sample: 2 },
    Band { smallest: 5, largest: 9, members: 2, sample: 1 },
  ]

  expect picks(entries, bands, "s") == [
    Pick { entry: entries[3], band: 1, rank: 1, status: :survey(1.5) },
    Pick { entry: entries[4], band: 1, rank: 2, status: :survey(1.5) },
    Pick { entry: entries[0], band: 1, rank: 3, status: :reserve },
    Pick { entry: entries[2], band: 2, rank: 1, status: :survey(2.0) },
    Pick { entry: entries[1], band: 2, rank: 2, status: :reserve },
  ]
}
