// The quantities that contracts are written in. Their upper limits are far beyond any taxi, and are
// there so that a distance times a price always fits in an Int.

pub const max_km = 9_999_999

pub type Km = Int where 0 <= it <= max_km
