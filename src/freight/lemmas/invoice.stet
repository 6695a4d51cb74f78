part of invoice

proof fn carriage_rises(low: Amount, high: Amount, terms: Terms, minimum: Charge) {
  require low <= high

  spec cheap = discounted(low, terms.discount_percent, minimum)
  spec dear = discounted(high, terms.discount_percent, minimum)
  claim cheap <= dear
  claim share(cheap, terms.fuel_percent.units) <= share(dear, terms.fuel_percent.units)
}

proof fn services_rise(
  tariff: Tariff,
  names: Set<Name>,
  light: ShipmentWeight,
  heavy: ShipmentWeight,
) {
  require light <= heavy
  claim service_charges(tariff, names, light).sum(line => line.charge.units)
    <= service_charges(tariff, names, heavy).sum(line => line.charge.units)

  prove every entry in tariff.services.entry_list() {
    service_charge(entry.value, light) <= service_charge(entry.value, heavy)
  }
}

internal proof fn priced_no_dearer_than(
  tariff: Tariff,
  terms: Terms,
  load: Load,
  heavy: ClassedPallets,
) {
  claim if price(tariff, terms, load) returns invoice and is_no_heavier(invoice.pallets, heavy) {
    can_rate(tariff, load.zone, heavy)
      and if price_classed(tariff, terms, load.zone, load.services, heavy) returns heavier {
        invoice.total <= heavier.total
      }
  }

  if price(tariff, terms, load) returns invoice and is_no_heavier(invoice.pallets, heavy) {
    never_dearer_than_a_heavier_load(
      tariff, terms, load.zone, load.services, invoice.pallets, heavy,
    )
  }
}
