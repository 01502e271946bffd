// Ranks each band's lodgings by lot, so that anyone with the seed can check who is surveyed.
import sha256
import ./design { Band, follows_rules, is_in }
import ./roster { Entry, Roster, draw_headings, matches_lodgings }
import ./survey { Survey }

pub type Weight = Decimal(6)
pub type Status = survey(Weight) | reserve

// Bands and ranks count from 1.
pub data Pick { entry: Entry, band: Size, rank: Size, status: Status }

// The bands share out the entries, and have enough of them for their samples.
pub spec fn can_draw(entries: [Entry], bands: [Band]) -> Bool {
  (every entry in entries { bands.count(band => is_in(entry.size, band)) == 1 })
    and every band in bands {
      band.sample <= entries.count(entry => is_in(entry.size, band))
    }
}

// A design that follows the rules can be drawn from the same list's entries.
pub proof fn design_can_be_drawn(entries: [Entry], bands: [Band], survey: Survey) {
  claim if follows_rules(bands, survey) and matches_lodgings(entries, survey.lodgings) {
    can_draw(entries, bands)
  }
}

// Every lodging is listed once, in its band, and each band has just its sample surveyed.
pub spec fn is_true_to_design(drawn: [Pick], entries: [Entry], bands: [Band]) -> Bool {
  is_permutation(drawn.map(pick => pick.entry), entries)
    and (every pick in drawn {
      1 <= pick.band <= bands.size and is_in(pick.entry.size, bands[pick.band - 1])
    })
    and (every at, band in bands {
      drawn.count(pick => pick.band == at + 1 and pick.status is :survey(_)) == band.sample
    })
    and drawn.count(pick => pick.status is :survey(_)) == bands.sum(band => band.sample)
}

// The first ranks are surveyed. A weight is within half a millionth of the band's lodgings over its
// sample, and above it in a tie.
spec fn has_right_status(pick: Pick, band: Band) -> Bool {
  match pick.status {
    :survey(given) => pick.rank <= band.sample
      and -band.sample < 2 * (given.units * band.sample - 1_000_000 * band.members) <= band.sample
    :reserve => pick.rank > band.sample
  }
}

spec fn lot_of(entry: Entry, seed: [u8]) -> [u8] { sha256.sha256_of(seed + ":" + entry.name) }

// The bands are in order, and each one's ranks count up from 1 as its lots rise.
spec fn is_ranked(drawn: [Pick], seed: [u8]) -> Bool {
  every at, pick in drawn {
    if at > 0 and drawn[at - 1].band == pick.band {
      pick.rank == drawn[at - 1].rank + 1
        and lot_of(drawn[at - 1].entry, seed) <= lot_of(pick.entry, seed)
    } else {
      pick.rank == 1 and (at == 0 or drawn[at - 1].band < pick.band)
    }
  }
}

// Returns the lodgings by band and rank.
pub fn picks(entries: [Entry], bands: [Band], seed: [u8]) -> List<Pick> {
  claim is_ranked(result, seed)
  claim every pick in result { has_right_status(pick, bands[pick.band - 1]) }
  claim if can_draw(entries, bands) { is_true_to_design(result, entries, bands) }

  by_band(by_lot(entries, seed), bands, proof_only(seed))
}

// The same lodgings in another order get the same draw.
pub proof fn order_is_ignored(one: [Entry], other: [Entry], bands: [Band], seed: [u8]) {
  require is_permutation(one, other), one.all_distinct(entry => entry.name)

  claim if picks(one, bands, seed) returns first and picks(other, bands, seed) returns second {
    first == second
  }

  if by_lot(one, seed) returns first and by_lot(other, seed) returns second {
    prove is_permutation(first, second)
    prove second.all_distinct(entry => entry.name)
    prove first.sorted((a, b) => is_before(a, b, seed))
    prove second.sorted((a, b) => is_before(a, b, seed))
    prove every at in 1..second.size { is_before(second[at - 1], second[at], seed) }
    permutation_sorted(first, second, (a, b) => is_before(a, b, seed))
    prove identical(first, second)
  }
}

spec fn is_before(one: Entry, other: Entry, seed: [u8]) -> Bool {
  (lot(seed, one.name), one.name[..]) < (lot(seed, other.name), other.name[..])
}

spec fn has_rising_lots(entries: [Entry], seed: [u8]) -> Bool {
  entries.sorted((one, other) => lot_of(one, seed) < lot_of(other, seed))
}

// The name only decides if two lots are equal, which nobody has ever seen.
fn by_lot(entries: [Entry], seed: [u8]) -> List<Entry> {
  claim is_permutation(result, entries)
  claim has_rising_lots(result, seed)

  entries.sorted_by(entry => (lot(seed, entry.name), entry.name[..]))
}

fn by_band(entries: [Entry], bands: [Band], seed: ProofOnly<List<u8>>) -> List<Pick> {
  claim if has_rising_lots(entries, seed) { is_ranked(result, seed) }

  claim every pick in result {
    1 <= pick.band <= bands.size and has_right_status(pick, bands[pick.band - 1])
  }

  claim if can_draw(entries, bands) { is_true_to_design(result, entries, bands) }

  var drawn = List<Pick>()
  for at, band in bands {
    invariant every entry: Entry {
      drawn.map(pick => pick.entry).count_of(entry)
        == entries.count_of(entry) * bands[..at].count(done => is_in(entry.size, done))
    }

    invariant every pick in drawn {
      1 <= pick.band <= at and is_in(pick.entry.size, bands[pick.band - 1])
    }

    invariant if can_draw(entries, bands) {
      every done in 0..at {
        drawn.count(pick => pick.band == done + 1 and pick.status is :survey(_))
          == bands[done].sample
      }
    }

    invariant if can_draw(entries, bands) {
      drawn.count(pick => pick.status is :survey(_)) == bands[..at].sum(done => done.sample)
    }

    drawn.append(band_picks(entries, band, at + 1, seed))
  }

  drawn
}

fn band_picks(entries: [Entry], band: Band, number: Size, seed: ProofOnly<List<u8>>) -> List<Pick> {
  claim if has_rising_lots(entries, seed) { is_ranked(result, seed) }

  claim every pick in result { has_right_status(pick, band) }
  claim result.map(pick => pick.entry) == entries.filter(entry => is_in(entry.size, band))
  claim every pick in result { pick.band == number and is_in(pick.entry.size, band) }
  claim result.count(pick => pick.status is :survey(_)) == min(band.sample, result.size)

  members = entries.filter(entry => band.has_size(entry.size))
  var drawn = List<Pick>()

  for place, entry in members {
    invariant drawn.size == place
    invariant every at, pick in drawn {
      pick.rank == at + 1
        and pick.band == number
        and pick.entry == members[at]
        and has_right_status(pick, band)
    }

    status: Status = if place < band.sample { :survey(weight(band)) } else { :reserve }
    drawn.push(Pick { entry, band: number, rank: place + 1, status })
  }

  drawn
}

fn lot(seed: [u8], name: [u8]) -> [u8; 32] {
  claim result == sha256.sha256_of(seed + ":" + name)

  sha256.sha256(concat([seed, ":", name]))
}

// How many of the band's lodgings each surveyed one stands for.
fn weight(band: Band) -> Weight {
  Weight.from_ratio(band.members, band.sample, :half_up)
    else panic("a band has a sample, and fewer than nine trillion lodgings")
}

// The list as CSV, with a row for each pick.
pub fn csv(roster: Roster, drawn: [Pick]) -> List<u8> {
  var output = concat([roster.headings, draw_headings.join(","), "\n"])
  for pick in drawn {
    status = match pick.status {
      :survey(weight) => "survey,{weight}"
      :reserve => "reserve,"
    }

    output.extend(pick.entry.cells)
    output.extend("{pick.band},{pick.rank},{status}\n")
  }

  output
}
