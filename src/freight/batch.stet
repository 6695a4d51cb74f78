// Rebills many shipments from one stream of events.
must not panic

import json { Json }
import ./adjustment { Adjustment, Hold, Quote, rebill }
import ./events { Event, has_same_events, in_standard_order }
import ./tariff { Tariffs }

pub type Outcome = adjustment(Adjustment) | held(Held)

pub Outcome is Json { tag = :member("type") }

pub data Held { shipment: Text, reason: Hold }

pub fn Outcome.shipment(self) -> Str {
  match self {
    :adjustment(adjustment) => adjustment.shipment
    :held(held) => held.shipment
  }
}

// Returns one outcome for each shipment that a quote or an event names, in order of their names.
// A shipment that's held doesn't hold up the others.
pub fn rebill_all(tariffs: Tariffs, quotes: [Quote], reported: [Event]) -> List<Outcome> {
  claim every i in 1..result.size { result[i - 1].shipment() < result[i].shipment() }
  claim every quote in quotes {
    any outcome in result { outcome.shipment() == quote.shipment }
  }

  outcomes_of(tariffs, quotes, in_standard_order(reported))
}

fn outcomes_of(tariffs: Tariffs, quotes: [Quote], history: [Event]) -> List<Outcome> {
  claim every i in 1..result.size { result[i - 1].shipment() < result[i].shipment() }
  claim every quote in quotes {
    any outcome in result { outcome.shipment() == quote.shipment }
  }

  quotes_of = quotes.group_by(quote => Text(quote.shipment))
  events_of = history.group_by(event => Text(event.shipment()))
  var shipments = quotes_of.keys() + events_of.keys()
  shipments.sort()
  shipments.dedup()
  prove every quote in quotes { shipments.has(quote.shipment) }
  prove every shipment, group in quotes_of { group.size > 0 and group[0].shipment == shipment }
  outcomes = shipments.map(shipment => outcome_of(tariffs, shipment, quotes_of, events_of))
  prove outcomes.size == shipments.size
  prove every i in 0..shipments.size { outcomes[i].shipment() == shipments[i] }
  outcomes
}

fn outcome_of(
  tariffs: Tariffs,
  shipment: Str,
  quotes_of: Map<Text, List<Quote>>,
  events_of: Map<Text, List<Event>>,
) -> Outcome {
  proved require if quotes_of.get(shipment) is some(group) {
    group.size > 0 and group[0].shipment == shipment
  }

  claim result.shipment() == shipment

  quotes = quotes_of.get(shipment) else return :held(Held { shipment, reason: :no_quote })
  if quotes.any(quote => quote != quotes[0]) {
    return :held(Held { shipment, reason: :conflicting_quotes })
  }

  adjustment = rebill(tariffs, quotes[0], events_of.get(shipment) else []) catch reason {
    return :held(Held { shipment, reason })
  }

  :adjustment(adjustment)
}

pub proof fn order_and_repeats_never_matter(
  tariffs: Tariffs,
  quotes: [Quote],
  a: [Event],
  b: [Event],
) {
  require has_same_events(a, b)
  claim rebill_all(tariffs, quotes, a) == rebill_all(tariffs, quotes, b)

  events.has_one_standard_order(a, b)
}
