// Prices a load from scratch: classes, linehaul, and the surcharges that follow from them.
part lemmas/invoice

import ./linehaul { Amount, ClassedPallet, ClassedPallets, has_rates, is_no_heavier }
import ./tariff { Service, Tariff, Zone, max_services }
import ./units {
  Dimensions, Dollars, Name, PalletWeight, Percent, Pounds, ShipmentWeight, Side, max_pallets,
}

pub data Pallet { pounds: PalletWeight, inches: Dimensions }

// The keys are the pallets' ids.
pub type Pallets = Map<Name, Pallet> where 1 <= it.size <= max_pallets

// What's carried and how it's delivered, either as declared or as it turned out.
pub data Load { zone: Name, pallets: Pallets, services: Set<Name> = Set() }

// What was agreed with the shipper. No measurement changes it.
pub data Terms { discount_percent: Percent = 0, fuel_percent: Percent }

// The most that one line can come to, given the ranges in `units`.
pub type Charge = Dollars where 0 <= it <= 1_000_000_000_000

// The most that all of an invoice's lines can come to.
pub type Total = Dollars where 0 <= it <= 2_000_000_000_000_000

pub data ServiceCharge { service: Text, charge: Charge }

pub data Invoice {
  zone: Name,
  pallets: ClassedPallets,
  pounds: Pounds,
  bracket_from: Pounds,  // This is above `pounds` if a higher bracket was cheaper.
  linehaul: Charge,
  fuel: Charge,
  overlength: Charge,
  services: List<ServiceCharge>,
  total: Total,
}

pub type NotInTariff = zone(Text) | service(Text)

pub fn price(tariff: Tariff, terms: Terms, load: Load) -> Invoice {
  claim fails
    == not (tariff.zones.has(load.zone) and load.services.all(name => tariff.services.has(name)))

  claim if fails :zone(name) { name == load.zone and not tariff.zones.has(name) }
  claim if fails :service(name) { load.services.has(name) and not tariff.services.has(name) }

  // The invoice lists the load's own pallets and delivery, and is priced on that list.
  claim if succeeds { result.describes(load) }
  claim if succeeds {
    every pallet in result.pallets {
      tariff.puts_in_class(pallet.pounds, pallet.inches, pallet.class)
    }
  }

  claim if succeeds {
    can_rate(tariff, load.zone, result.pallets)
      and price_classed(tariff, terms, load.zone, load.services, result.pallets) returns _
      and result == price_classed(tariff, terms, load.zone, load.services, result.pallets)
  }

  if not tariff.zones.has(load.zone) { fail NotInTariff.zone(load.zone) }
  for name in load.services {
    if not tariff.services.has(name) { fail NotInTariff.service(name) }
  }

  pallets = load.pallets.map((id, pallet) => classed(tariff, id, pallet))
  prove every pallet in pallets {
    tariff.puts_in_class(pallet.pounds, pallet.inches, pallet.class)
  }

  prove every id, _ in load.pallets {
    any pallet in pallets { pallet.id == id }
  }

  prove every pallet in pallets {
    load.pallets.get(pallet.id) == Pallet { pounds: pallet.pounds, inches: pallet.inches }
  }

  price_classed(tariff, terms, load.zone, load.services, pallets)
}

// The invoice has each of the load's pallets and services once, and no others.
pub spec fn Invoice.describes(self, load: Load) -> Bool {
  opaque
  @zone == load.zone
    and @pallets.size == load.pallets.size
    and (every id, _ in load.pallets {
      any pallet in @pallets { pallet.id == id }
    })
    and (every pallet in @pallets {
      load.pallets.get(pallet.id) == Pallet { pounds: pallet.pounds, inches: pallet.inches }
    })
    and lists_once(@services, load.services)
}

spec fn lists_once(lines: [ServiceCharge], names: Set<Name>) -> Bool {
  (every line in lines { names.has(line.service) })
    and (every name in names {
      any line in lines { line.service == name }
    })
    and (every i in 0..lines.size {
      every j in 0..i { lines[j].service != lines[i].service }
    })
}

fn classed(tariff: Tariff, id: Str, pallet: Pallet) -> ClassedPallet {
  claim tariff.puts_in_class(result.pounds, result.inches, result.class)

  class = tariff.class_of(pallet.pounds, pallet.inches)
  ClassedPallet { id, pounds: pallet.pounds, inches: pallet.inches, class }
}

fn can_rate(tariff: Tariff, zone: Str, pallets: ClassedPallets) -> Bool {
  tariff.zones.has(zone) and tariff.zones[zone].brackets.all(bracket => has_rates(bracket, pallets))
}

// Prices the pallets in the classes that they're given. Rule 3 is stated in terms of this.
internal fn price_classed(
  tariff: Tariff,
  terms: Terms,
  zone: Name,
  service_names: Set<Name>,
  pallets: ClassedPallets,
) -> Invoice {
  require can_rate(tariff, zone, pallets)
  claim result.zone == zone and result.pallets == pallets
  claim if every name in service_names { tariff.services.has(name) } {
    lists_once(result.services, service_names)
  }

  claim result.total.units
    == result.linehaul.units
      + result.fuel.units
      + result.overlength.units
      + result.services.sum(line => line.charge.units)

  // The carriage is rounded, discounted and rounded again, and then raised to the zone's minimum.
  spec cheapest = linehaul.cheapest(tariff.zones[zone].brackets, pallets)
  spec net_of_discount = rounded(rounded(cheapest.amount) * (100_00 - terms.discount_percent.units))
  claim result.linehaul.units == max(net_of_discount, tariff.zones[zone].minimum_charge.units)
  claim result.bracket_from == cheapest.bracket_from
  claim result.fuel.units == rounded(result.linehaul.units * terms.fuel_percent.units)
  claim result.overlength == tariff.overlength_charge(longest_side(pallets))

  // Services go by the real weight, whichever bracket it's billed in.
  claim result.pounds == linehaul.total_weight(pallets)
  claim every line in result.services {
    tariff.services.get(line.service) is some(service)
      and line.charge.units == service_cents(service, result.pounds)
  }

  pounds = linehaul.total_weight(pallets)
  rated = linehaul.cheapest(tariff.zones[zone].brackets, pallets)
  carriage = discounted(rated.amount, terms.discount_percent, tariff.zones[zone].minimum_charge)
  fuel = share(carriage, terms.fuel_percent.units)
  overlength = tariff.overlength_charge(longest_side(pallets))
  services = service_charges(tariff, service_names, pounds)
  Invoice {
    zone,
    pallets,
    pounds,
    bracket_from: rated.bracket_from,
    linehaul: carriage,
    fuel,
    overlength,
    total: carriage + fuel + overlength + services.sum(line => line.charge),
    services,
  }
}

// The nearest cent to `exact`, which is in ten-thousandths of a cent.
spec fn rounded(exact: Int) -> Int {
  exact / 10_000 + if exact % 10_000 >= 5000 { 1 } else { 0 }
}

spec fn service_cents(service: Service, pounds: Pounds) -> Int {
  by_weight = rounded(pounds.units * service.per_hundredweight.units)
  if by_weight < service.minimum.units { return service.minimum.units }
  if service.maximum is some(maximum) and by_weight > maximum.units { return maximum.units }
  by_weight
}

// `count` is in parts of a cent. Half a cent rounds up.
inline fn nearest_cent(count: Int, parts_per_cent: Int) -> Charge {
  Dollars.units((count + parts_per_cent / 2) / parts_per_cent)
}

fn to_cents(amount: Amount) -> Charge { nearest_cent(amount, linehaul.units_per_cent) }

const whole = 10_000  // 100%, in hundredths of a percent

fn share(charge: Charge, basis_points: Int) -> Charge {
  require 0 <= basis_points <= whole

  nearest_cent(charge.units * basis_points, whole)
}

fn discounted(amount: Amount, discount: Percent, minimum: Charge) -> Charge {
  max(share(to_cents(amount), whole - discount.units), minimum)
}

fn longest_side(pallets: ClassedPallets) -> Side {
  claim every pallet in pallets {
    pallet.inches.length <= result and pallet.inches.width <= result
  }

  claim any pallet in pallets {
    pallet.inches.length == result or pallet.inches.width == result
  }

  pallets.map(pallet => pallet.inches.long_side()).max() else panic("there's a pallet")
}

// The lines are in the tariff's order.
fn service_charges(
  tariff: Tariff,
  names: Set<Name>,
  pounds: ShipmentWeight,
) -> List<ServiceCharge> {
  claim result.size <= max_services
  claim if every name in names { tariff.services.has(name) } { lists_once(result, names) }
  claim every line in result {
    tariff.services.get(line.service) is some(service)
      and line.charge.units == service_cents(service, pounds)
  }

  tariff.services.entry_list()
    .filter(entry => names.has(entry.key))
    .map(entry => ServiceCharge { service: entry.key, charge: service_charge(entry.value, pounds) })
}

fn service_charge(service: Service, pounds: ShipmentWeight) -> Charge {
  claim result.units == service_cents(service, pounds)

  charge = max(to_cents(pounds.units * service.per_hundredweight.units), service.minimum)
  if service.maximum is some(maximum) { min(charge, maximum) } else { charge }
}

// The next bracket's minimum is one such heavier weight, however it's spread over the pallets.
pub proof fn never_dearer_than_a_heavier_load(
  tariff: Tariff,
  terms: Terms,
  zone: Name,
  services: Set<Name>,
  light: ClassedPallets,
  heavy: ClassedPallets,
) {
  require is_no_heavier(light, heavy), can_rate(tariff, zone, light), can_rate(tariff, zone, heavy)
  claim price_classed(tariff, terms, zone, services, light).total
    <= price_classed(tariff, terms, zone, services, heavy).total

  spec brackets = tariff.zones[zone].brackets
  spec minimum = tariff.zones[zone].minimum_charge
  linehaul.lighter_is_never_dearer(brackets, light, heavy)
  carriage_rises(
    linehaul.cheapest(brackets, light).amount,
    linehaul.cheapest(brackets, heavy).amount,
    terms,
    minimum,
  )
  services_rise(tariff, services, linehaul.total_weight(light), linehaul.total_weight(heavy))
  prove longest_side(light) == longest_side(heavy)
}
