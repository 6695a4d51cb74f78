part of linehaul

proof fn lighter_in_one_bracket(bracket: Bracket, light: ClassedPallets, heavy: ClassedPallets) {
  require is_no_heavier(light, heavy), has_rates(bracket, light), has_rates(bracket, heavy)
  claim amount_in(bracket, light) <= amount_in(bracket, heavy)

  spec lowest = lowest_rate(bracket, light).units
  added_pounds_pay(bracket, light, heavy, lowest)
}

// A pound on a pallet costs at least as much as a pound of deficit.
proof fn added_pounds_pay(
  bracket: Bracket,
  light: [ClassedPallet],
  heavy: [ClassedPallet],
  lowest: Int,
) {
  require is_no_heavier(light, heavy)
  require every pallet in light {
    bracket.rates.has(pallet.class) and lowest <= bracket.rates[pallet.class].units
  }

  spec added = heavy.sum(pallet => pallet.pounds.units) - light.sum(pallet => pallet.pounds.units)
  claim added >= 0
  claim carried_amount(bracket, heavy) >= carried_amount(bracket, light) + added * lowest

  if light.size > 0 {
    added_pounds_pay(bracket, light[..light.size - 1], heavy[..heavy.size - 1], lowest)
  }
}
