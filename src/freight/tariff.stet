// A rate table. Its types refuse one that couldn't price every pallet.
import json { Json }
import ./nullable { Nullable }
import ./tolerance { Tolerance }
import ./units { Dimensions, Name, PalletWeight, Pounds, PoundsPerCubicFoot, Price, Side }

// Rate tables by name.
pub type Tariffs = Map<Text, Tariff>

pub data Tariff {
  tolerance: Tolerance,
  classes: Classes,
  zones: Map<Text, Zone>,
  services: Services = Map(),
  overlength: OverlengthTiers = [],
}
  where zones.all((_, zone) => classes.all(class => zone.has_rates_for(class.name))),
    "every bracket of every zone needs a rate for every class"

pub Tariff is Json

// A pallet is in the last class whose density it reaches.
pub data DensityClass { name: Name, from_density: Density }

pub type Density = PoundsPerCubicFoot where 0 <= it <= 1000

// Rates go by name, so two classes with one name would be billed alike.
pub type Classes = List<DensityClass>
  where it.size > 0
      and it[0].from_density == 0
      and every i in 1..it.size { it[i - 1].from_density < it[i].from_density },
    "must start at density 0, and rise",
    Set.of(it.map(class => class.name)).size == it.size, "must have different names"

// The prices of carrying freight to one destination zone.
pub data Zone { minimum_charge: Price = 0, brackets: Brackets }

// `rates` has the price of a hundred pounds of each class.
pub data Bracket { from_pounds: BracketWeight, rates: Map<Text, Price> }

pub type BracketWeight = Pounds where 0 <= it <= 1_000_000

pub type Brackets = List<Bracket>
  where it.size > 0
      and it[0].from_pounds == 0
      and every i in 1..it.size { it[i - 1].from_pounds < it[i].from_pounds },
    "must start at 0 pounds, and rise"

// A delivery service, such as a liftgate. A flat fee has only a `minimum`.
pub data Service { per_hundredweight: Price = 0, minimum: Price = 0, maximum: Price? }
  where limits_are_in_order(minimum, maximum)

fn limits_are_in_order(minimum: Price, maximum: Price?) -> Bool {
  minimum <= (maximum else minimum)
}

// A service's JSON. One whose prices were lost mustn't be taken to be free. Only the maximum may be
// null.
data SentService { per_hundredweight: Price?, minimum: Price?, maximum: Nullable<Price> }
  where per_hundredweight is not none or minimum is not none,
    "needs a per_hundredweight or a minimum"

pub SentService is Json { null_is_none = false }

pub Service is StandIn {
  rejection = "the minimum is above the maximum"

  fn from_stand_in(take sent: SentService) -> Service? {
    minimum = sent.minimum else 0
    maximum = nullable.value_of(sent.maximum)

    // Building a Service that breaks its `where` would panic, so bad input is refused first.
    if not limits_are_in_order(minimum, maximum) { return none }
    Service { per_hundredweight: sent.per_hundredweight else 0, minimum, maximum }
  }

  fn stand_in(self) -> SentService {
    Service { per_hundredweight, minimum, maximum } = self
    SentService { per_hundredweight, minimum, maximum: nullable.field_for(maximum) }
  }
}

pub const max_services = 1000

pub type Services = Map<Text, Service> where it.size <= max_services

// A shipment pays once, for the last tier that its longest pallet reaches.
pub data OverlengthTier { from_inches: Side, charge: Price }

pub type OverlengthTiers = List<OverlengthTier>
  where every i in 1..it.size { it[i - 1].from_inches < it[i].from_inches }, "must rise in length"

pub fn Zone.has_rates_for(self, class: Str) -> Bool {
  @brackets.all(bracket => bracket.rates.has(class))
}

const cubic_inches_per_cubic_foot = 1728

// Compares by multiplying, so that rounding can't move a pallet into another class.
fn DensityClass.is_reached_by(self, pounds: PalletWeight, inches: Dimensions) -> Bool {
  i128(pounds.units) * cubic_inches_per_cubic_foot * 1_000_000
    >= i128(@from_density.units) * inches.volume()
}

pub fn Tariff.class_of(self, pounds: PalletWeight, inches: Dimensions) -> Name {
  claim @classes.any(class => class.name == result)
  claim @puts_in_class(pounds, inches, result)

  class = @classes.last_where(class => class.is_reached_by(pounds, inches))
    else panic("the first class starts at density 0")
  class.name
}

// The pallet is at least as dense as this class, and less dense than any that's listed after it.
pub spec fn Tariff.puts_in_class(
  self,
  pounds: PalletWeight,
  inches: Dimensions,
  name: Str,
) -> Bool {
  opaque
  density = density_in_hundredths(pounds, inches)
  any i, class in @classes {
    class.name == name
      and class.from_density.units <= density
      and every later in i + 1..@classes.size { density < @classes[later].from_density.units }
  }
}

// Classes start at whole hundredths, so rounding this down can't cross one.
spec fn density_in_hundredths(pounds: PalletWeight, inches: Dimensions) -> Int {
  foot = 12_00
  pounds.units * foot * foot * foot
    / (inches.length.units * inches.width.units * inches.height.units)
}

pub fn Tariff.overlength_charge(self, longest: Side) -> Price {
  claim if every tier in @overlength { longest < tier.from_inches } { result == 0 }
  claim every i, tier in @overlength {
    if tier.from_inches <= longest
        and every later in i + 1..@overlength.size { longest < @overlength[later].from_inches } {
      result == tier.charge
    }
  }

  tier = @overlength.last_where(tier => longest >= tier.from_inches) else return 0
  tier.charge
}
