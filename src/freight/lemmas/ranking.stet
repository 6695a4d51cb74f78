part of ranking

// So a reading's device, time, id and value never keep it apart from a rival.
pub proof fn only_rivals_share_a_subject(a: Reading, b: Reading) {
  claim (subject_of(a) == subject_of(b)) == are_rivals(a.finding, b.finding)
}

// Sorting the events, and leaving out other shipments', changes none of this.
pub proof fn history_ranks_alike(events: [Event], shipment: Str, closes: Moment?) {
  spec history = history_of(events, shipment)
  claim every reading: Reading {
    stands(history, shipment, reading) == stands(events, shipment, reading)
  }

  claim every reading: Reading {
    yields_to_certified(history, shipment, reading)
      == yields_to_certified(events, shipment, reading)
  }

  claim every reading: Reading {
    is_best(history, shipment, closes, reading) == is_best(events, shipment, closes, reading)
  }
}

proof fn readings_keep_their_order(events: [Event], shipment: Str) {
  claim if is_in_standard_order(events) {
    readings_of(events, shipment).strictly_sorted((a, b) => is_before(a, b))
  }

  if events.size > 0 and is_in_standard_order(events) {
    spec earlier = events[..events.size - 1]
    readings_keep_their_order(earlier, shipment)
    if events[events.size - 1] is :reading(last) and last.shipment == shipment {
      // The last event's reading goes at the end, and all the others come before it.
      prove readings_of(events, shipment) == readings_of(earlier, shipment) + [last]
      prove every reading in readings_of(earlier, shipment) {
        is_before(reading, last) and not is_before(last, reading)
      }
    } else {
      prove readings_of(events, shipment) == readings_of(earlier, shipment)
    }
  }
}

// So a reading that doesn't count can't even settle a tie. It can only make another yield.
pub proof fn same_readings_govern(a: [Event], b: [Event], shipment: Str, closes: Moment?) {
  require is_in_standard_order(a), is_in_standard_order(b)
  require every reading: Reading {
    counts(a, shipment, closes, reading) == counts(b, shipment, closes, reading)
  }

  claim every reading in governing(a, shipment, closes).values() {
    governing(b, shipment, closes).values().has(reading)
      or yields_to_certified(b, shipment, reading)
  }

  claim if same_readings_yield(a, b, shipment, closes) {
    identical(governing(a, shipment, closes).values(), governing(b, shipment, closes).values())
  }

  readings_keep_their_order(a, shipment)
  readings_keep_their_order(b, shipment)
}
