// A turn is a year. The last one that's played is 1870, and time is up when 1871 begins.
pub const first_year = 1821
pub const turns = 50
pub const closing_year = first_year + turns
pub const last_year = closing_year - 1

pub type Year = Int where first_year <= it <= closing_year
