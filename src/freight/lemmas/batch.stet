part of batch

// A shipment that's billed has quotes that all close when its first does.
proof fn cites_nothing_late(
  outcome: Outcome,
  tariffs: Tariffs,
  quotes: [Quote],
  reported: [Event],
) {
  require matches_rebill(outcome, tariffs, quotes_for(outcome.shipment(), quotes), reported)
  require if outcome is :adjustment(found) {
    is_accounted_for(found, reported, closes_for(found.shipment, quotes))
  }

  claim if outcome is :adjustment(found) { were_in_time(found.cited, found.shipment, quotes) }
}

pub proof fn order_and_repeats_never_matter(
  tariffs: Tariffs,
  quotes: [Quote],
  a: [Event],
  b: [Event],
) {
  require has_same_events(a, b)
  claim rebill_all(tariffs, quotes, a) == rebill_all(tariffs, quotes, b)

  events.has_one_standard_order(a, b)
}
