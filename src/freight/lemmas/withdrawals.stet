part of withdrawals

pub proof fn has_same_doubts(a: [Event], b: [Event], shipment: Str) {
  require agree_about(a, b, shipment)
  claim every reading: Reading {
    is_in_doubt(a, shipment, reading) == is_in_doubt(b, shipment, reading)
  }
}

pub proof fn only_doubt_loses_a_reading(events: [Event], shipment: Str) {
  claim if has_no_doubts(events, shipment) { loses_no_reading(events, shipment) }
}
