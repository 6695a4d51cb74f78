part of withdrawals

pub proof fn has_same_doubts(a: [Event], b: [Event], shipment: Str) {
  require agree_about(a, b, shipment)
  claim every reading: Reading {
    is_in_doubt(a, shipment, reading) == is_in_doubt(b, shipment, reading)
  }
}

pub proof fn only_doubt_loses_a_reading(events: [Event], shipment: Str) {
  claim if has_no_doubts(events, shipment) { loses_no_reading(events, shipment) }
}

proof fn readings_keep_their_order(events: [Event], shipment: Str) {
  claim if is_in_standard_order(events) {
    readings_of(events, shipment).strictly_sorted((a, b) => is_before(a, b))
  }

  if events.size > 0 and is_in_standard_order(events) {
    spec earlier = events[..events.size - 1]
    readings_keep_their_order(earlier, shipment)
    if events[events.size - 1] is :reading(last) and last.shipment == shipment {
      // The last event's reading goes at the end, and all the others come before it.
      prove readings_of(events, shipment) == readings_of(earlier, shipment) + [last]
      prove every reading in readings_of(earlier, shipment) {
        is_before(reading, last) and not is_before(last, reading)
      }
    } else {
      prove readings_of(events, shipment) == readings_of(earlier, shipment)
    }
  }
}
