part of linehaul

proof fn lighter_in_one_bracket(bracket: Bracket, light: ClassedPallets, heavy: ClassedPallets) {
  require is_no_heavier(light, heavy), has_rates(bracket, light), has_rates(bracket, heavy)
  claim amount_in(bracket, light) <= amount_in(bracket, heavy)

  prove lowest_rate(bracket, light) == lowest_rate(bracket, heavy)

  spec lowest = lowest_rate(bracket, light).units
  spec light_pounds = total_weight(light).units
  spec heavy_pounds = total_weight(heavy).units
  added_pounds_pay(bracket, light, heavy, lowest)
  prove carried_amount(bracket, heavy)
    >= carried_amount(bracket, light) + (heavy_pounds - light_pounds) * lowest
  deficit_shrinks(bracket.from_pounds.units, light_pounds, heavy_pounds, lowest)
}

proof fn deficit_shrinks(minimum: Int, light: Int, heavy: Int, rate: Int) {
  require light <= heavy, rate >= 0
  claim max(minimum - light, 0) * rate <= max(minimum - heavy, 0) * rate + (heavy - light) * rate
}

// A pound on a pallet costs at least as much as a pound of deficit.
proof fn added_pounds_pay(
  bracket: Bracket,
  light: [ClassedPallet],
  heavy: [ClassedPallet],
  lowest: Int,
) {
  require is_no_heavier(light, heavy)
  require every pallet in light {
    bracket.rates.has(pallet.class) and lowest <= bracket.rates[pallet.class].units
  }

  spec added = heavy.sum(pallet => pallet.pounds.units) - light.sum(pallet => pallet.pounds.units)
  claim added >= 0
  claim carried_amount(bracket, heavy) >= carried_amount(bracket, light) + added * lowest

  if light.size > 0 {
    added_pounds_pay(bracket, light[..light.size - 1], heavy[..heavy.size - 1], lowest)
  }
}
