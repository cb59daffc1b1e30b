// The quantities on a sheet. Their ranges are far beyond any real job, and keep the arithmetic from
// overflowing.

// A length as it was measured, exact to the nanometer.
pub type Millimeters = Decimal(6)
pub type Length = Millimeters where 0 < it <= 1_000_000
pub type Coordinate = Millimeters where -1_000_000 <= it <= 1_000_000

// Millimeters in whole micrometers. Limits have this type, so a length can't be compared with one
// until it has been rounded.
pub type Rounded = Decimal(3)
pub type Limit = Rounded where 0 <= it <= 1_000_000
pub type CorrectedSize = Rounded where 0 <= it <= 2_000_000

// A diameter at 180° is the same as one at 0°, so angles are kept below that.
pub type Degrees = Decimal(2)
pub type Angle = Degrees where 0 <= it < 180

pub type Celsius = Decimal(2)
pub type Temperature = Celsius where -273 <= it <= 1000

// Parts per million for each degree Celsius, which is the same as µm/m/K.
pub type PartsPerMillion = Decimal(3)
pub type Expansion = PartsPerMillion where -100 <= it <= 500
