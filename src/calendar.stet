// Years and days, which are both counted from when the boulder was new.
pub const max_years = 10_000
pub const days_per_year = 365

pub type Year = Int where 0 <= it <= max_years
pub type Day = Size
