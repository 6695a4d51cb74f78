// The quantities that freight is measured and priced in. All of them are exact decimals. Their
// ranges are far beyond real freight, and keep a shipment's arithmetic within 64 bits.

pub type Name = Text where not it.is_empty(), "can't be blank"

pub type Pounds = Decimal(2)
pub type Inches = Decimal(2)
pub type Dollars = Decimal(2)
pub type Percentage = Decimal(2)
pub type PoundsPerCubicFoot = Decimal(2)

pub type PalletWeight = Pounds where 0 < it <= 100_000
pub type ShipmentWeight = Pounds where 0 <= it <= 1_000_000_000
pub type Side = Inches where 0 < it <= 1000
pub type Percent = Percentage where 0 <= it <= 100

// A price in a rate table: a flat charge, or a rate for each hundred pounds.
pub type Price = Dollars where 0 <= it <= 100_000

pub const max_pallets = 10_000

pub data Dimensions { length: Side, width: Side, height: Side }

// A scanner can't tell which way a pallet was turned, so length and width are only used as the
// longer and the shorter side of its footprint.
pub fn Dimensions.long_side(self) -> Side { max(@length, @width) }
pub fn Dimensions.short_side(self) -> Side { min(@length, @width) }

// In millionths of a cubic inch.
pub fn Dimensions.volume(self) -> Int { @length.units * @width.units * @height.units }
