// Ranks each band's lodgings by lot, so that anyone with the seed can check who is surveyed.
import sha256
import ./design { Band }
import ./roster { Entry, Roster, draw_headings }

pub type Weight = Decimal(6)
pub type Status = survey(Weight) | reserve

// Bands and ranks count from 1.
pub data Pick { entry: Entry, band: Size, rank: Size, status: Status }

// Returns the lodgings by band and rank.
pub fn picks(entries: [Entry], bands: [Band], seed: [u8]) -> List<Pick> {
  // The name only decides if two lots are equal, which nobody has ever seen.
  by_lot = entries.sorted_by(entry => (lot(seed, entry.name), entry.name[..]))
  var drawn = List<Pick>()
  for at, band in bands {
    members = by_lot.filter(entry => band.smallest <= entry.size <= band.largest)
    for place, entry in take members {
      status: Status = if place < band.sample { :survey(weight(band)) } else { :reserve }
      drawn.push(Pick { entry, band: at + 1, rank: place + 1, status })
    }
  }

  drawn
}

fn lot(seed: [u8], name: [u8]) -> [u8; 32] { sha256.sha256(concat([seed, ":", name])) }

// How many of the band's lodgings each surveyed one stands for.
fn weight(band: Band) -> Weight {
  Weight.from_ratio(band.members, band.sample, :half_up)
    else panic("a band has a sample, and fewer than nine trillion lodgings")
}

// The list as CSV, with a row for each pick.
pub fn csv(roster: Roster, drawn: [Pick]) -> List<u8> {
  var output = concat([roster.headings, draw_headings.join(","), "\n"])
  for pick in drawn {
    status = match pick.status {
      :survey(weight) => "survey,{weight}"
      :reserve => "reserve,"
    }

    output.extend(pick.entry.cells)
    output.extend("{pick.band},{pick.rank},{status}\n")
  }

  output
}
