// Amounts and pieces of money. Every amount is a whole number of kuruş.

// These limits are far beyond any real till. They keep every sum well inside an Int.
pub const max_piece_value = 1_000_000
pub const max_capacity = 10_000
pub const max_tubes = 64
pub const max_price = 10_000_000_000

pub type PieceValue = Int where 1 <= it <= max_piece_value
pub type Price = Int where 1 <= it <= max_price
pub type Count = Int where 0 <= it <= max_capacity

// A customer can overpay by less than one piece, so this holds all that one sale can take.
pub type Amount = Int where 0 <= it <= max_price + max_piece_value

// The form matters as well as the value, since 5 TL is both a coin and a note.
pub type Form = coin | note
pub data Piece { form: Form, value: PieceValue }
