// Prices a load from scratch: classes, linehaul, and the surcharges that follow from them.
part lemmas/invoice

import ./linehaul { Amount, ClassedPallet, ClassedPallets, has_rates, is_no_heavier }
import ./tariff { Service, Tariff, Zone, max_services }
import ./units {
  Dimensions, Dollars, Name, PalletWeight, Percent, Pounds, ShipmentWeight, Side, max_pallets,
}

pub data Pallet { pounds: PalletWeight, inches: Dimensions }

// The keys are the pallets' ids.
pub type Pallets = Map<Text, Pallet> where 1 <= it.size <= max_pallets

// What's carried and how it's delivered, either as declared or as it turned out.
pub data Load { zone: Name, pallets: Pallets, services: Set<Text> = Set() }

// What was agreed with the shipper. No measurement changes it.
pub data Terms { discount_percent: Percent = 0, fuel_percent: Percent }

// The most that one line can come to, given the ranges in `units`.
pub type Charge = Dollars where 0 <= it <= 1_000_000_000_000

// The most that all of an invoice's lines can come to.
pub type Total = Dollars where 0 <= it <= 2_000_000_000_000_000

pub data ServiceCharge { service: Text, charge: Charge }

pub data Invoice {
  zone: Name,
  pallets: ClassedPallets,
  pounds: Pounds,
  bracket_from: Pounds,  // This is above `pounds` if a higher bracket was cheaper.
  linehaul: Charge,
  fuel: Charge,
  overlength: Charge,
  services: List<ServiceCharge>,
  total: Total,
}

pub type NotInTariff = zone(Text) | service(Text)

pub fn price(tariff: Tariff, terms: Terms, load: Load) -> Invoice {
  claim fails
    == not (tariff.zones.has(load.zone) and load.services.all(name => tariff.services.has(name)))

  // The invoice lists the load's own pallets, and is priced on that list.
  claim if succeeds {
    result.pallets.size == load.pallets.size and every pallet in result.pallets {
      load.pallets.get(pallet.id) == Pallet { pounds: pallet.pounds, inches: pallet.inches }
    }
  }

  claim if succeeds {
    result == price_classed(tariff, terms, load.zone, load.services, result.pallets)
  }

  if not tariff.zones.has(load.zone) { fail NotInTariff.zone(load.zone) }
  for name in load.services {
    if not tariff.services.has(name) { fail NotInTariff.service(name) }
  }

  pallets = load.pallets.map((id, pallet) => classed(tariff, id, pallet))
  price_classed(tariff, terms, load.zone, load.services, pallets)
}

fn classed(tariff: Tariff, id: Str, pallet: Pallet) -> ClassedPallet {
  class = tariff.class_of(pallet.pounds, pallet.inches)
  ClassedPallet { id, pounds: pallet.pounds, inches: pallet.inches, class }
}

fn can_rate(tariff: Tariff, zone: Str, pallets: ClassedPallets) -> Bool {
  tariff.zones.has(zone) and tariff.zones[zone].brackets.all(bracket => has_rates(bracket, pallets))
}

fn price_classed(
  tariff: Tariff,
  terms: Terms,
  zone: Name,
  service_names: Set<Text>,
  pallets: ClassedPallets,
) -> Invoice {
  require can_rate(tariff, zone, pallets)
  claim result.total.units
    == result.linehaul.units
      + result.fuel.units
      + result.overlength.units
      + result.services.sum(line => line.charge.units)

  pounds = linehaul.total_weight(pallets)
  rated = linehaul.cheapest(tariff.zones[zone].brackets, pallets)
  carriage = discounted(rated.amount, terms.discount_percent, tariff.zones[zone].minimum_charge)
  fuel = share(carriage, terms.fuel_percent.units)
  overlength = tariff.overlength_charge(longest_side(pallets))
  services = service_charges(tariff, service_names, pounds)
  Invoice {
    zone,
    pallets,
    pounds,
    bracket_from: rated.bracket_from,
    linehaul: carriage,
    fuel,
    overlength,
    total: carriage + fuel + overlength + services.sum(line => line.charge),
    services,
  }
}

// Half a cent rounds up.
fn to_cents(amount: Amount) -> Charge {
  Dollars.units((amount + linehaul.units_per_cent / 2) / linehaul.units_per_cent)
}

const whole = 10_000  // 100%, in hundredths of a percent

fn share(charge: Charge, basis_points: Int) -> Charge {
  require 0 <= basis_points <= whole

  to_cents(charge.units * basis_points)
}

fn discounted(amount: Amount, discount: Percent, minimum: Charge) -> Charge {
  max(share(to_cents(amount), whole - discount.units), minimum)
}

fn longest_side(pallets: ClassedPallets) -> Side {
  claim every pallet in pallets { pallet.inches.long_side() <= result }
  claim any pallet in pallets { pallet.inches.long_side() == result }

  pallets.map(pallet => pallet.inches.long_side()).max() else panic("there's a pallet")
}

// The lines are in the tariff's order.
fn service_charges(
  tariff: Tariff,
  names: Set<Text>,
  pounds: ShipmentWeight,
) -> List<ServiceCharge> {
  claim result.size <= max_services

  tariff.services.entry_list()
    .filter(entry => names.has(entry.key))
    .map(entry => ServiceCharge { service: entry.key, charge: service_charge(entry.value, pounds) })
}

fn service_charge(service: Service, pounds: ShipmentWeight) -> Charge {
  charge = max(to_cents(pounds.units * service.per_hundredweight.units), service.minimum)
  if service.maximum is some(maximum) { min(charge, maximum) } else { charge }
}

// The next bracket's minimum is one such heavier weight, however it's spread over the pallets.
pub proof fn never_dearer_than_a_heavier_load(
  tariff: Tariff,
  terms: Terms,
  zone: Name,
  services: Set<Text>,
  light: ClassedPallets,
  heavy: ClassedPallets,
) {
  require is_no_heavier(light, heavy), can_rate(tariff, zone, light), can_rate(tariff, zone, heavy)
  claim price_classed(tariff, terms, zone, services, light).total
    <= price_classed(tariff, terms, zone, services, heavy).total

  spec brackets = tariff.zones[zone].brackets
  spec minimum = tariff.zones[zone].minimum_charge
  linehaul.lighter_is_never_dearer(brackets, light, heavy)
  carriage_rises(
    linehaul.cheapest(brackets, light).amount,
    linehaul.cheapest(brackets, heavy).amount,
    terms,
    minimum,
  )
  services_rise(tariff, services, linehaul.total_weight(light), linehaul.total_weight(heavy))
  prove longest_side(light) == longest_side(heavy)
}
