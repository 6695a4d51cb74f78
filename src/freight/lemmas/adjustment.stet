part of adjustment

proof fn cites_the_best(tariff: Tariff, quote: Quote, reported: [Event], history: [Event]) {
  require every reading: Reading {
    stands(history, quote.shipment, reading) == stands(reported, quote.shipment, reading)
  }

  require evidence.governing(history, quote.shipment) returns _

  spec governing = evidence.governing(history, quote.shipment)
  spec cited = differing(tariff, quote, governing)
  claim every reading in cited { stands(reported, quote.shipment, reading) }
  claim every reading in cited { is_unbeaten(reported, quote.shipment, reading) }
  claim misses_no_difference(tariff, quote, reported, cited)
  claim if is_within_tolerance(tariff, quote, reported) { cited.is_empty() }

  prove every _, best in governing { is_unbeaten(reported, quote.shipment, best) }
}

proof fn invoice_shows_load(invoice: Invoice, load: Load, finding: Finding) {
  require invoice.describes(load), reflects(load, finding)
  claim shows(invoice, finding)
}

proof fn delivery_was_declared_or_found(quote: Quote, reported: [Event], cited: List<Reading>) {
  require cited.all(reading => can_apply(quote.declared, reading.finding))
  require every reading in cited { is_unbeaten(reported, quote.shipment, reading) }

  spec load = corrected_load(quote, cited)
  claim load.zone == quote.declared.zone or is_found_in_zone(reported, quote.shipment, load.zone)
  claim every name in load.services {
    quote.declared.services.has(name) or is_found_to_use(reported, quote.shipment, name)
  }
}
