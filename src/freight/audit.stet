// Accounts for the events that an adjustment doesn't cite, so that none is dropped in silence.
import json { Json }
import ./corrections { Comparison, compare }
import ./events { Event, Reading, readings_of, was_reported }
import ./ranking { Subject, is_late, subject_of }
import ./withdrawals { DeviceId, device_id }

pub type Reason = agrees_with_quote | outranked | withdrawn | unknown_pallet | late

pub data Uncited { reason: Reason, reading: Reading }

pub data Audit {
  uncited: List<Uncited>,
  reused_ids: List<Text>,  // Different readings have each of these. They all count.
  unmatched_withdrawals: List<Text>,  // No reading has these ids yet.
  unmatched_device_withdrawals: List<DeviceId> = [],  // These devices haven't used these ids yet.
}

pub Audit is Json { omits_defaults = true }

// Returns the part that points to a likely mistake in the events.
pub fn Audit.warnings(self) -> Audit {
  Audit { ..self, uncited: @uncited.filter(entry => entry.reason == :unknown_pallet) }
}

// `history` has no repeats, and `compare` sets a reading beside the quote.
pub fn audit(
  history: [Event],
  shipment: Str,
  closes: Moment?,
  governing: Map<Subject, Reading>,
  compare: fn(Reading) -> Comparison,
) -> Audit {
  claim every entry in result.uncited {
    was_reported(history, shipment, entry.reading)
      and reason_for(history, shipment, closes, governing, entry.reading, compare(entry.reading))
        == entry.reason
  }

  claim every reading: Reading {
    if was_reported(history, shipment, reading)
        and reason_for(history, shipment, closes, governing, reading, compare(reading))
          is not none {
      any entry in result.uncited { entry.reading == reading }
    }
  }

  withdrawn = withdrawals.withdrawn_from(history, shipment)
  var uncited = List<Uncited>(), uses_of_id = Map<Text, Int>(), matched = Set<DeviceId>()
  readings = readings_of(history, shipment)
  prove every reading: Reading {
    was_reported(history, shipment, reading) == readings.has(reading)
  }

  for done, reading in readings {
    invariant every entry in uncited {
      readings.has(entry.reading)
        and reason_for(history, shipment, closes, governing, entry.reading, compare(entry.reading))
          == entry.reason
    }

    invariant every i in 0..done {
      reason_for(history, shipment, closes, governing, readings[i], compare(readings[i])) is none
        or any entry in uncited { entry.reading == readings[i] }
    }

    uses_of_id.increment(reading.id)
    if withdrawn.device_ids.has(device_id(reading)) { matched.add(device_id(reading)) }
    governs = governing.get(subject_of(reading)) is some(winner) and winner == reading
    late = is_late(reading, closes)
    if reason_not_cited(withdrawn.takes(reading), late, governs, compare(reading)) is some(reason) {
      uncited.push(Uncited { reason, reading })
    }
  }

  Audit {
    uncited,
    reused_ids: uses_of_id.keys().filter(id => uses_of_id[id] > 1),
    unmatched_withdrawals: withdrawn.ids.keys().filter(id => not uses_of_id.has(id)),
    unmatched_device_withdrawals: withdrawn.device_ids.difference(matched).keys(),
  }
}

pub spec fn reason_for(
  history: [Event],
  shipment: Str,
  closes: Moment?,
  governing: Map<Subject, Reading>,
  reading: Reading,
  comparison: Comparison,
) -> Reason? {
  if withdrawals.is_withdrawn(history, shipment, reading) { return :withdrawn }
  if not ranking.is_in_time(reading, closes) { return :late }
  if comparison == :unknown_pallet { return :unknown_pallet }
  if governing.get(subject_of(reading)) != reading { return :outranked }
  if comparison == :agrees { :agrees_with_quote } else { none }
}

table reason_not_cited(
  is_withdrawn: Bool,
  late: Bool,
  governs: Bool,
  comparison: Comparison,
) -> Reason? {
  true | _    | _     | _                       => :withdrawn
  _    | true | _     | _                       => :late
  _    | _    | _     | :unknown_pallet         => :unknown_pallet
  _    | _    | false | _                       => :outranked
  _    | _    | true  | :agrees                 => :agrees_with_quote
  _    | _    | true  | :differs or :impossible => none  // It's cited, or it holds the shipment.
}
