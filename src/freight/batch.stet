// Rebills many shipments from one stream of events.
part specs/batch, lemmas/batch

must not panic

import json { Json }
import ./adjustment {
  Adjustment, Hold, accounts_for, accounts_for_both, only_its_own_events_matter, rebill,
}
import ./events { Event, Reading, agree_about, in_standard_order }
import ./quote { Quote }
import ./tariff { Tariffs }

pub type Outcome = adjustment(Adjustment) | held(Held)

pub Outcome is Json { tag = :member("type") }

pub data Held { shipment: Text, reason: Hold }

pub fn Outcome.shipment(self) -> Str {
  match self {
    :adjustment(adjustment) => adjustment.shipment
    :held(held) => held.shipment
  }
}

// Returns one outcome for each shipment that a quote or an event names, in order of their names.
// A shipment that's held doesn't hold up the others.
pub fn rebill_all(tariffs: Tariffs, quotes: [Quote], reported: [Event]) -> List<Outcome> {
  claim every i in 1..result.size { result[i - 1].shipment() < result[i].shipment() }
  claim every quote in quotes {
    any outcome in result { outcome.shipment() == quote.shipment }
  }

  claim every event in reported {
    any outcome in result { outcome.shipment() == event.shipment() }
  }

  claim every outcome in result { is_named(outcome.shipment(), quotes, reported) }

  // So all that's claimed of `rebill` holds of each adjustment and hold in a batch.
  claim every outcome in result {
    matches_rebill(outcome, tariffs, quotes_for(outcome.shipment(), quotes), reported)
  }

  claim every outcome in result {
    if outcome is :adjustment(found) {
      is_accounted_for(found, reported, closes_for(found.shipment, quotes))
    }
  }

  batch = by_shipment(quotes, in_standard_order(reported))
  prove every event in reported { batch.shipments.has(event.shipment()) }
  prove every shipment in batch.shipments {
    agree_about(batch.history(shipment), reported, shipment)
  }

  batch.outcomes(tariffs)
}

// A run's quotes and events, grouped by shipment.
pub data Batch {
  shipments: List<Text>,  // each one that a quote or an event names, in order
  quotes_of: Map<Text, List<Quote>>,
  events_of: Map<Text, List<Event>>,
}

// Each shipment's events keep the order that they have in `history`.
pub fn by_shipment(quotes: [Quote], history: [Event]) -> Batch {
  claim every i in 1..result.shipments.size { result.shipments[i - 1] < result.shipments[i] }
  claim every quote in quotes { result.shipments.has(quote.shipment) }
  claim every event in history { result.shipments.has(event.shipment()) }
  claim every shipment in result.shipments { is_named(shipment, quotes, history) }
  claim every shipment in result.shipments {
    identical(result.quotes(shipment), quotes_for(shipment, quotes))
      and agree_about(result.history(shipment), history, shipment)
  }

  quotes_of = quotes.group_by(quote => Text(quote.shipment))
  events_of = history.group_by(event => Text(event.shipment()))
  var shipments = quotes_of.keys() + events_of.keys()
  shipments.sort()
  shipments.dedup()
  prove every shipment, group in quotes_of { group.size > 0 and group[0].shipment == shipment }
  prove every shipment, _ in quotes_of { is_named(shipment, quotes, history) }
  prove every shipment, _ in events_of { is_named(shipment, quotes, history) }
  Batch { shipments, quotes_of, events_of }
}

pub fn Batch.quotes(self, shipment: Str) -> [Quote] { @quotes_of.get(shipment) else [] }

pub fn Batch.history(self, shipment: Str) -> [Event] { @events_of.get(shipment) else [] }

// A shipment is only billed if its quotes are all the same, so the first will do.
pub fn Batch.closes(self, shipment: Str) -> Moment? {
  quote = try @quotes(shipment).first()
  quote.closes
}

pub fn Batch.outcomes(self, tariffs: Tariffs) -> List<Outcome> {
  proved require every shipment in @shipments {
    every quote in @quotes(shipment) { quote.shipment == shipment }
  }

  @shipments.map(shipment => @outcome(tariffs, shipment))
}

fn Batch.outcome(self, tariffs: Tariffs, shipment: Str) -> Outcome {
  proved require every quote in @quotes(shipment) { quote.shipment == shipment }
  claim result.shipment() == shipment
  claim if result is :adjustment(found) {
    is_accounted_for(found, @history(shipment), @closes(shipment))
  }

  // It's just what the whole stream would give, though only the shipment's own events are used.
  claim every stream: List<Event> {
    if agree_about(@history(shipment), stream, shipment) {
      matches_rebill(result, tariffs, @quotes(shipment), stream)
        and if result is :adjustment(found) { is_accounted_for(found, stream, @closes(shipment)) }
    }
  } by {
    if @quotes(shipment).first() is some(quote) {
      only_its_own_events_matter(tariffs, quote, stream, @history(shipment))
    }

    if result is :adjustment(found) {
      accounts_for_both(found, @closes(shipment), @history(shipment), stream)
    }
  }

  quotes = @quotes(shipment)
  quote = quotes.first() else return :held(Held { shipment, reason: :no_quote })
  if quotes.any(other => other != quote) {
    return :held(Held { shipment, reason: :conflicting_quotes })
  }

  adjustment = rebill(tariffs, quote, @history(shipment)) catch reason {
    return :held(Held { shipment, reason })
  }

  :adjustment(adjustment)
}
