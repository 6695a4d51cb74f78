part of invoice

proof fn carriage_rises(low: Amount, high: Amount, terms: Terms, minimum: Charge) {
  require low <= high

  spec cheap = discounted(low, terms.discount_percent, minimum)
  spec dear = discounted(high, terms.discount_percent, minimum)
  claim cheap <= dear
  claim share(cheap, terms.fuel_percent.units) <= share(dear, terms.fuel_percent.units)
}

proof fn services_rise(
  tariff: Tariff,
  names: Set<Text>,
  light: ShipmentWeight,
  heavy: ShipmentWeight,
) {
  require light <= heavy
  claim service_charges(tariff, names, light).sum(line => line.charge.units)
    <= service_charges(tariff, names, heavy).sum(line => line.charge.units)

  prove every entry in tariff.services.entry_list() {
    service_charge(entry.value, light) <= service_charge(entry.value, heavy)
  }
}
