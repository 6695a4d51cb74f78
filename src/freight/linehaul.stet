// The charge for carrying the freight, before discounts and surcharges. It's exact, and counted in
// ten-thousandths of a cent: hundredths of a pound times cents for each hundred pounds.
part lemmas/linehaul

import ./tariff { Bracket, Brackets }
import ./units { Dimensions, Name, PalletWeight, Pounds, Price, ShipmentWeight, max_pallets }

pub const units_per_cent = 10_000

pub data ClassedPallet { id: Text, pounds: PalletWeight, inches: Dimensions, class: Name }

pub type ClassedPallets = List<ClassedPallet> where 1 <= it.size <= max_pallets

// What `max_pallets` of the heaviest pallets come to at the highest rate.
pub type Amount = Int where 0 <= it <= 1_000_000_000_000_000_000

pub data Linehaul {
  bracket_from: Pounds,  // This is above the real weight if a higher bracket was cheaper.
  amount: Amount,
}

pub fn total_weight(pallets: ClassedPallets) -> ShipmentWeight {
  claim result.units == pallets.sum(pallet => pallet.pounds.units)

  Pounds.units(pallets.sum(pallet => pallet.pounds.units))
}

pub fn has_rates(bracket: Bracket, pallets: ClassedPallets) -> Bool {
  pallets.all(pallet => bracket.rates.has(pallet.class))
}

fn lowest_rate(bracket: Bracket, pallets: ClassedPallets) -> Price {
  require has_rates(bracket, pallets)
  claim every pallet in pallets { result <= bracket.rates[pallet.class] }
  claim any pallet in pallets { result == bracket.rates[pallet.class] }

  lowest = pallets.min_by(pallet => bracket.rates[pallet.class]) else panic("there's a pallet")
  bracket.rates[lowest.class]
}

// Each pallet pays its class's rate, and any pounds short of the bracket pay the lowest of those.
fn amount_in(bracket: Bracket, pallets: ClassedPallets) -> Amount {
  require has_rates(bracket, pallets)
  claim never panics
  claim result
    == carried_amount(bracket, pallets)
      + max(bracket.from_pounds.units - total_weight(pallets).units, 0)
        * lowest_rate(bracket, pallets).units

  // This keeps the proof that the sum can't panic from needing a long search.
  prove every i in 0..pallets.size { bracket.rates.has(pallets[i].class) }
  deficit = max(bracket.from_pounds - total_weight(pallets), 0)
  pallets.sum(pallet => pallet.pounds.units * bracket.rates[pallet.class].units)
    + deficit.units * lowest_rate(bracket, pallets).units
}

spec fn carried_amount(bracket: Bracket, pallets: [ClassedPallet]) -> Int {
  pallets.sum(pallet => pallet.pounds.units * (bracket.rates.get(pallet.class) else 0).units)
}

fn own_bracket(brackets: Brackets, pounds: Pounds) -> Int {
  require pounds >= 0
  claim 0 <= result < brackets.size and brackets[result].from_pounds <= pounds
  claim every i in result + 1..brackets.size { pounds < brackets[i].from_pounds }

  brackets.find_last_where(bracket => bracket.from_pounds <= pounds)
    else panic("the first bracket starts at 0 pounds")
}

// Rates the pallets in their own bracket, or in a higher one if that's cheaper.
pub fn cheapest(brackets: Brackets, pallets: ClassedPallets) -> Linehaul {
  require brackets.all(bracket => has_rates(bracket, pallets))

  spec first = own_bracket(brackets, total_weight(pallets))
  claim every i in first..brackets.size { result.amount <= amount_in(brackets[i], pallets) }
  claim any i in first..brackets.size {
    result.bracket_from == brackets[i].from_pounds
      and result.amount == amount_in(brackets[i], pallets)
  }

  own = own_bracket(brackets, total_weight(pallets))
  best = brackets[own..].min_by(bracket => amount_in(bracket, pallets))
    else panic("its own bracket is among them")
  Linehaul { bracket_from: best.from_pounds, amount: amount_in(best, pallets) }
}

// The same pallets in the same classes, where each one of `heavy` weighs at least as much.
pub spec fn is_no_heavier(light: [ClassedPallet], heavy: [ClassedPallet]) -> Bool {
  light.size == heavy.size and every i in 0..light.size {
    light[i].class == heavy[i].class
      and light[i].inches == heavy[i].inches
      and light[i].pounds <= heavy[i].pounds
  }
}

pub proof fn lighter_is_never_dearer(
  brackets: Brackets,
  light: ClassedPallets,
  heavy: ClassedPallets,
) {
  require is_no_heavier(light, heavy)
  require brackets.all(bracket => has_rates(bracket, light) and has_rates(bracket, heavy))
  claim total_weight(light) <= total_weight(heavy)
  claim cheapest(brackets, light).amount <= cheapest(brackets, heavy).amount

  prove every bracket in brackets { amount_in(bracket, light) <= amount_in(bracket, heavy) } by {
    lighter_in_one_bracket(bracket, light, heavy)
  }
}
