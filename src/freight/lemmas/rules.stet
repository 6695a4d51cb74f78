part of rules

proof fn invoice_shows_load(invoice: Invoice, load: Load, finding: Finding) {
  require invoice.describes(load), reflects(load, finding)
  claim shows(invoice, finding)
}

proof fn no_difference_is_cited(tariff: Tariff, quote: Quote, reported: [Event], cited: [Reading]) {
  require cites_what_governs(tariff, quote, reported, cited)
  claim if is_within_tolerance(tariff, quote, reported) { cited.is_empty() }
}

proof fn no_other_hold_is_true(tariffs: Tariffs, quote: Quote, reported: [Event], hold: Hold) {
  require is_true_shipment_hold(tariffs, quote, reported, hold)
  claim if is_sound(tariffs, quote)
      and is_within_tolerance(tariffs[quote.tariff], quote, reported) {
    not has_no_doubts(reported, quote.shipment) or is_governed_by_impossible(quote, reported)
  }
}
