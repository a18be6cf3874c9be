// The quantities that contracts are written in. Their upper limits are far beyond any taxi, and are
// there so that a distance times a price always fits in an Int.

pub const max_km = 9_999_999

pub type Km = Int where 0 <= it <= max_km
pub type SignedKm = Int where -max_km <= it <= max_km

pub type Money = Decimal(2)
pub type Price = Money where 0 <= it <= 1_000_000_000
pub type SignedPrice = Money where -1_000_000_000 <= it <= 1_000_000_000

pub type FineMoney = Decimal(4)
pub type PricePerKm = FineMoney where 0 <= it <= 1_000_000
