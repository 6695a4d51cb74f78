part of invoice

proof fn share_rises(low: Charge, high: Charge, basis_points: Int) {
  require low <= high, 0 <= basis_points <= whole
  claim share(low, basis_points) <= share(high, basis_points)
}

proof fn carriage_rises(low: Amount, high: Amount, terms: Terms, minimum: Charge) {
  require low <= high

  spec cheap = discounted(low, terms.discount_percent, minimum)
  spec dear = discounted(high, terms.discount_percent, minimum)
  claim cheap <= dear
  claim share(cheap, terms.fuel_percent.units) <= share(dear, terms.fuel_percent.units)

  share_rises(to_cents(low), to_cents(high), whole - terms.discount_percent.units)
  share_rises(cheap, dear, terms.fuel_percent.units)
}

proof fn service_rises(service: Service, light: ShipmentWeight, heavy: ShipmentWeight) {
  require light <= heavy
  claim service_charge(service, light) <= service_charge(service, heavy)
}

proof fn services_rise(
  tariff: Tariff,
  names: Set<Text>,
  light: ShipmentWeight,
  heavy: ShipmentWeight,
) {
  require light <= heavy
  claim service_charges(tariff, names, light).sum(line => line.charge.units)
    <= service_charges(tariff, names, heavy).sum(line => line.charge.units)

  prove every entry in tariff.services.entry_list() {
    service_charge(entry.value, light) <= service_charge(entry.value, heavy)
  } by {
    service_rises(entry.value, light, heavy)
  }
}
