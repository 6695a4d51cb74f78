part of batch

// The shipment is held if it has no quote, or has two that differ. Otherwise it gets just what
// `rebill` makes of its quote and the whole stream.
spec fn matches_rebill(
  outcome: Outcome,
  tariffs: Tariffs,
  own_quotes: [Quote],
  reported: [Event],
) -> Bool {
  opaque
  quote = own_quotes.first() else return is_held_for(outcome, :no_quote)
  if any other in own_quotes { other != quote } { return is_held_for(outcome, :conflicting_quotes) }
  (if rebill(tariffs, quote, reported) returns alone {
    outcome is :adjustment(found) and found == alone
  }) and (if rebill(tariffs, quote, reported) fails reason { is_held_for(outcome, reason) })
}

spec fn is_held_for(outcome: Outcome, reason: Hold) -> Bool {
  outcome is :held(held) and held.reason == reason
}

// The net accounts for the change in the total, and the citations and the audit account for every
// reading. That's all that a posting relies on.
pub spec fn is_accounted_for(found: Adjustment, reported: [Event], closes: Moment?) -> Bool {
  found.quoted.total.units + found.net.units == found.billed.total.units
    and accounts_for(found.cited, found.audit, reported, found.shipment, closes)
}

// None was taken after any of the shipment's quotes closed.
pub spec fn were_in_time(readings: [Reading], shipment: Str, quotes: [Quote]) -> Bool {
  every quote in quotes {
    if quote.shipment == shipment and quote.closes is some(closes) {
      every reading in readings { reading.at <= closes }
    }
  }
}

spec fn is_named(shipment: Str, quotes: [Quote], reported: [Event]) -> Bool {
  (any quote in quotes { quote.shipment == shipment })
    or (any event in reported { event.shipment() == shipment })
}

pub spec fn quotes_for(shipment: Str, quotes: [Quote]) -> [Quote] {
  quotes.filter(quote => quote.shipment == shipment)
}

pub spec fn closes_for(shipment: Str, quotes: [Quote]) -> Moment? {
  quote = quotes_for(shipment, quotes).first() else return none
  quote.closes
}
