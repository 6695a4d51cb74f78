part of batch

// A shipment that's billed has quotes that all close when its first does.
pub proof fn cites_nothing_late(
  outcome: Outcome,
  tariffs: Tariffs,
  quotes: [Quote],
  reported: [Event],
) {
  require matches_rebill(outcome, tariffs, quotes_for(outcome.shipment(), quotes), reported)
  require if outcome is :adjustment(found) {
    is_accounted_for(found, reported, closes_for(found.shipment, quotes))
  }

  claim if outcome is :adjustment(found) { were_in_time(found.cited, found.shipment, quotes) }
}
