part of rules

spec fn is_sound(tariffs: Tariffs, quote: Quote) -> Bool {
  tariffs.get(quote.tariff) is some(tariff)
    and price(tariff, quote.terms, quote.declared) returns quoted
    and quoted.total == (quote.total else quoted.total)
}

spec fn is_within_tolerance(tariff: Tariff, quote: Quote, reported: [Event]) -> Bool {
  opaque
  every reading: Reading {
    not counts(reported, quote.shipment, quote.closes, reading)
      or not contradicts(tariff.tolerance, quote.declared, reading.finding)
  }
}

spec fn shows(invoice: Invoice, finding: Finding) -> Bool {
  opaque
  match finding {
    :weight(w) => any pallet in invoice.pallets {
      pallet.id == w.pallet and pallet.pounds == w.pounds
    }
    :dimensions(s) => any pallet in invoice.pallets {
      pallet.id == s.pallet and pallet.inches == s.inches
    }
    :zone(d) => invoice.zone == d.zone
    :service(u) => u.provided == any line in invoice.services { line.service == u.service }
    :impossible_weight(_) | :impossible_dimensions(_) => false
  }
}
