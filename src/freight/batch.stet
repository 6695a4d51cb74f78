// Rebills many shipments from one stream of events.
must not panic

import json { Json }
import ./adjustment {
  Adjustment, Hold, accounts_for, accounts_for_both, only_its_own_events_matter, rebill,
}
import ./events { Event, Reading, agree_about, has_same_events, in_standard_order }
import ./quote { Quote }
import ./tariff { Tariffs }

pub type Outcome = adjustment(Adjustment) | held(Held)

pub Outcome is Json { tag = :member("type") }

pub data Held { shipment: Text, reason: Hold }

pub fn Outcome.shipment(self) -> Str {
  match self {
    :adjustment(adjustment) => adjustment.shipment
    :held(held) => held.shipment
  }
}

// Returns one outcome for each shipment that a quote or an event names, in order of their names.
// A shipment that's held doesn't hold up the others.
pub fn rebill_all(tariffs: Tariffs, quotes: [Quote], reported: [Event]) -> List<Outcome> {
  claim every i in 1..result.size { result[i - 1].shipment() < result[i].shipment() }
  claim every quote in quotes {
    any outcome in result { outcome.shipment() == quote.shipment }
  }

  claim every event in reported {
    any outcome in result { outcome.shipment() == event.shipment() }
  }

  claim every outcome in result { is_named(outcome.shipment(), quotes, reported) }

  // So all that's claimed of `rebill` holds of each adjustment and hold in a batch.
  claim every outcome in result {
    is_right(outcome, tariffs, quotes_for(outcome.shipment(), quotes), reported)
  }

  claim every outcome in result {
    if outcome is :adjustment(found) {
      is_whole(found, reported, closes_for(found.shipment, quotes))
    }
  }

  claim every outcome in result {
    if outcome is :adjustment(found) { were_in_time(found.cited, found.shipment, quotes) }
  } by {
    a_right_one_was_in_time(outcome, tariffs, quotes, reported)
  }

  outcomes_of(tariffs, quotes, in_standard_order(reported))
}

// None was taken after any of the shipment's quotes closed.
pub spec fn were_in_time(readings: [Reading], shipment: Str, quotes: [Quote]) -> Bool {
  every quote in quotes {
    if quote.shipment == shipment and quote.closes is some(closes) {
      every reading in readings { reading.at <= closes }
    }
  }
}

proof fn a_right_one_was_in_time(
  outcome: Outcome,
  tariffs: Tariffs,
  quotes: [Quote],
  reported: [Event],
) {
  spec own = quotes_for(outcome.shipment(), quotes)

  require is_right(outcome, tariffs, own, reported)

  claim if outcome is :adjustment(found) { were_in_time(found.cited, found.shipment, quotes) }

  if outcome is :adjustment(found) { prove is_whole(found, reported, own[0].closes) }
}

// All that a posting needs of an adjustment.
pub spec fn is_whole(found: Adjustment, reported: [Event], closes: Moment?) -> Bool {
  found.quoted.total.units + found.net.units == found.billed.total.units
    and accounts_for(found.cited, found.audit, reported, found.shipment, closes)
}

spec fn is_named(shipment: Str, quotes: [Quote], reported: [Event]) -> Bool {
  (any quote in quotes { quote.shipment == shipment })
    or (any event in reported { event.shipment() == shipment })
}

spec fn quotes_for(shipment: Str, quotes: [Quote]) -> [Quote] {
  quotes.filter(quote => quote.shipment == shipment)
}

// A shipment is only billed if its quotes are all the same, so the first will do.
pub spec fn closes_for(shipment: Str, quotes: [Quote]) -> Moment? {
  quote = quotes_for(shipment, quotes).first() else return none
  quote.closes
}

// A shipment whose quotes are all the same gets just what `rebill` makes of the whole stream.
spec fn is_right(
  outcome: Outcome,
  tariffs: Tariffs,
  own_quotes: [Quote],
  reported: [Event],
) -> Bool {
  opaque
  quote = own_quotes.first() else return is_held_for(outcome, :no_quote)
  if outcome is :adjustment(whole) and not is_whole(whole, reported, quote.closes) { return false }
  if any other in own_quotes { other != quote } { return is_held_for(outcome, :conflicting_quotes) }
  (if rebill(tariffs, quote, reported) returns alone {
    outcome is :adjustment(found) and found == alone
  }) and (if rebill(tariffs, quote, reported) fails reason { is_held_for(outcome, reason) })
}

spec fn is_held_for(outcome: Outcome, reason: Hold) -> Bool {
  outcome is :held(held) and held.reason == reason
}

fn outcomes_of(tariffs: Tariffs, quotes: [Quote], history: [Event]) -> List<Outcome> {
  claim every i in 1..result.size { result[i - 1].shipment() < result[i].shipment() }
  claim every quote in quotes {
    any outcome in result { outcome.shipment() == quote.shipment }
  }

  claim every event in history {
    any outcome in result { outcome.shipment() == event.shipment() }
  }

  claim every outcome in result { is_named(outcome.shipment(), quotes, history) }
  claim every stream: List<Event> {
    if has_same_events(history, stream) {
      every outcome in result {
        is_right(outcome, tariffs, quotes_for(outcome.shipment(), quotes), stream)
      }
    }
  }

  quotes_of = quotes.group_by(quote => Text(quote.shipment))
  events_of = history.group_by(event => Text(event.shipment()))
  var shipments = quotes_of.keys() + events_of.keys()
  shipments.sort()
  shipments.dedup()
  prove every i in 1..shipments.size { shipments[i - 1] < shipments[i] }
  prove every quote in quotes { shipments.has(quote.shipment) }
  prove every event in history { shipments.has(event.shipment()) }
  prove every shipment, group in quotes_of { group.size > 0 and group[0].shipment == shipment }
  prove every shipment, _ in quotes_of { is_named(shipment, quotes, history) }
  prove every shipment, _ in events_of { is_named(shipment, quotes, history) }
  prove every shipment in shipments { is_named(shipment, quotes, history) }
  prove every shipment in shipments {
    identical(quotes_of.get(shipment) else [], quotes_for(shipment, quotes))
  }

  prove every shipment in shipments {
    agree_about(events_of.get(shipment) else [], history, shipment)
  }

  outcomes = shipments.map(shipment => outcome_of(tariffs, shipment, quotes_of, events_of))
  prove outcomes.size == shipments.size
  prove every i in 0..shipments.size { outcomes[i].shipment() == shipments[i] }
  outcomes
}

fn outcome_of(
  tariffs: Tariffs,
  shipment: Str,
  quotes_of: Map<Text, List<Quote>>,
  events_of: Map<Text, List<Event>>,
) -> Outcome {
  proved require if quotes_of.get(shipment) is some(group) {
    group.size > 0 and group[0].shipment == shipment
  }

  claim result.shipment() == shipment
  claim every stream: List<Event> {
    if agree_about(events_of.get(shipment) else [], stream, shipment) {
      is_right(result, tariffs, quotes_of.get(shipment) else [], stream)
    }
  } by {
    if quotes_of.get(shipment) is some(own) {
      only_its_own_events_matter(tariffs, own[0], stream, events_of.get(shipment) else [])
    }
  }

  quotes = quotes_of.get(shipment) else return :held(Held { shipment, reason: :no_quote })
  if quotes.any(quote => quote != quotes[0]) {
    return :held(Held { shipment, reason: :conflicting_quotes })
  }

  adjustment = rebill(tariffs, quotes[0], events_of.get(shipment) else []) catch reason {
    return :held(Held { shipment, reason })
  }

  prove every stream: List<Event> {
    if agree_about(events_of.get(shipment) else [], stream, shipment) {
      is_whole(adjustment, stream, quotes[0].closes)
    }
  } by {
    accounts_for_both(adjustment, quotes[0].closes, events_of.get(shipment) else [], stream)
  }

  :adjustment(adjustment)
}

pub proof fn order_and_repeats_never_matter(
  tariffs: Tariffs,
  quotes: [Quote],
  a: [Event],
  b: [Event],
) {
  require has_same_events(a, b)
  claim rebill_all(tariffs, quotes, a) == rebill_all(tariffs, quotes, b)

  events.has_one_standard_order(a, b)
}
