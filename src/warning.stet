// What the user should check before relying on a report or a draw. Warnings are worked out once the
// designs have been chosen, and change nothing in them.

pub type Warning = thousands_points

pub fn Warning.message(self) -> Text {
  match self {
    :thousands_points =>
      "Figures such as 1.200 were read as decimals. If the points mark thousands, take them out."
  }
}

// Returns the warnings in the order that they're printed.
pub fn all_for(may_mark_thousands: Bool) -> List<Warning> {
  var warnings = List<Warning>()
  if may_mark_thousands { warnings.push(:thousands_points) }
  warnings
}
