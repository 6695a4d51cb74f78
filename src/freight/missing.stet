// Notices when a run was given too few events, so that it doesn't undo what was rightly posted.
must not panic

import ./events { Event, Reading, readings_of, was_reported }
import ./ledger { Posting }
import ./withdrawals { is_withdrawn, withdrawn_from }

// Returns the id of a reading that one of the shipment's postings names, if the events lack it or
// its withdrawal. The whole reading has to match, since different ones can share an id.
pub fn missing_event(postings: [Posting], reported: [Event], shipment: Str) -> Text? {
  claim if result is some(id) {
    any posting in postings { lacks(reported, shipment, posting, id) }
  }

  claim if result is none {
    every posting in postings { has_events_of(posting, reported, shipment) }
  }

  if postings.is_empty() { return none }
  readings = Set.of(readings_of(reported, shipment))
  withdrawn = withdrawn_from(reported, shipment)
  prove every reading: Reading {
    readings.has(reading) == was_reported(reported, shipment, reading)
  }

  for done, posting in postings {
    invariant every i in 0..done { has_events_of(postings[i], reported, shipment) }

    for reading in posting.cites {
      if not readings.has(reading) { return reading.id }
    }

    for drop in posting.drops {
      if not readings.has(drop.reading) { return drop.reading.id }
      if drop.reason == :withdrawn and not withdrawn.takes(drop.reading) { return drop.reading.id }
      if drop.governing is some(winner) and not readings.has(winner) { return winner.id }
    }
  }

  none
}

// The posting names a reading with this id, and the events lack it, or lack the withdrawal that it
// was dropped for.
pub spec fn lacks(reported: [Event], shipment: Str, posting: Posting, id: Str) -> Bool {
  (any reading in posting.cites {
    reading.id == id and not was_reported(reported, shipment, reading)
  })
    or any drop in posting.drops {
      (drop.reading.id == id and not was_reported(reported, shipment, drop.reading))
        or (drop.reading.id == id
          and drop.reason == :withdrawn
          and not is_withdrawn(reported, shipment, drop.reading))
        or (drop.governing is some(reading)
          and reading.id == id
          and not was_reported(reported, shipment, reading))
    }
}

pub spec fn has_events_of(posting: Posting, reported: [Event], shipment: Str) -> Bool {
  opaque
  every id: Text { not lacks(reported, shipment, posting, id) }
}
