// A lodging, as the designs see it.

// Last year's figure, such as guest nights or takings. The upper limit keeps whole figures exact,
// and their squares far from overflowing. -0 is left out, so that figures which tie in a sort are
// the same to the last bit.
pub type Figure = F64 where 0.0 <= it <= 1e15 and it.bits() != F64(-0.0).bits()

// A size is a count, such as rooms or beds. A filled figure was blank in the list.
pub data Lodging { size: Size, figure: Figure, is_filled: Bool = false }

// Adds in rising order, since the order of a sum affects its rounding.
pub fn total(figures: [Figure]) -> F64 { figures.sorted().sum(figure => F64(figure)) }
