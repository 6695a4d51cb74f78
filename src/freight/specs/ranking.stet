part of ranking

// The two findings can't both be billed on, so one has to give way.
pub spec fn are_rivals(a: Finding, b: Finding) -> Bool {
  (weighed_pallet(a) is some(pallet) and weighed_pallet(b) == pallet)
    or (scanned_pallet(a) is some(pallet) and scanned_pallet(b) == pallet)
    or (a is :zone(_) and b is :zone(_))
    or (a is :service(x) and b is :service(y) and x.service == y.service)
}

pub spec fn weighed_pallet(finding: Finding) -> Str? {
  match finding {
    :weight(w) => w.pallet
    :impossible_weight(w) => w.pallet
    else => none
  }
}

pub spec fn scanned_pallet(finding: Finding) -> Str? {
  match finding {
    :dimensions(s) => s.pallet
    :impossible_dimensions(s) => s.pallet
    else => none
  }
}

spec fn reports_less(a: Finding, b: Finding) -> Bool {
  (a.is_impossible() and not b.is_impossible())
    or (a is :weight(x) and b is :weight(y) and x.pounds < y.pounds)
    or (a is :dimensions(x) and b is :dimensions(y) and x.inches.volume() < y.inches.volume())
    or (a is :service(x) and b is :service(y) and not x.provided and y.provided)
}

pub spec fn is_in_time(reading: Reading, closes: Moment?) -> Bool {
  if closes is some(deadline) { reading.at <= deadline } else { true }
}

// Only these readings can govern.
pub spec fn counts(events: [Event], shipment: Str, closes: Moment?, reading: Reading) -> Bool {
  stands(events, shipment, reading) and is_in_time(reading, closes)
}

// The reading stands, and no rival that stands outranks it. Readings that tie may each be the best.
pub spec fn is_best(events: [Event], shipment: Str, closes: Moment?, reading: Reading) -> Bool {
  opaque
  stands(events, shipment, reading) and every rival: Reading {
    if stands(events, shipment, rival) and are_rivals(rival.finding, reading.finding) {
      not outranks(rival, reading, closes)
    }
  }
}

// The reading is the best, and is in time.
pub spec fn may_govern(events: [Event], shipment: Str, closes: Moment?, reading: Reading) -> Bool {
  is_best(events, shipment, closes, reading) and is_in_time(reading, closes)
}

// The reading is uncertified, and a certified rival stands, whenever either was taken. This is
// what rule 2 forbids on a bill, so it's worded without `outranks`.
pub spec fn yields_to_certified(events: [Event], shipment: Str, reading: Reading) -> Bool {
  opaque
  not reading.certified and any rival: Reading {
    stands(events, shipment, rival)
      and rival.certified
      and are_rivals(rival.finding, reading.finding)
  }
}

// Of the readings that count, the same ones yield to a certified one.
pub spec fn same_readings_yield(a: [Event], b: [Event], shipment: Str, closes: Moment?) -> Bool {
  every reading: Reading {
    if counts(a, shipment, closes, reading) {
      yields_to_certified(a, shipment, reading) == yields_to_certified(b, shipment, reading)
    }
  }
}

// Each leader keeps its place in the Map, and is only replaced by a challenger that outranks it. No
// challenger outranks the reading that's left with its subject.
spec fn is_after_challenges(
  best: Map<Subject, Reading>,
  leaders: Map<Subject, Reading>,
  challengers: [read Reading],
  closes: Moment?,
) -> Bool {
  best.size >= leaders.size
    and (every i in 0..leaders.size { best.entry_list()[i].key == leaders.entry_list()[i].key })
    and (every subject, leader in leaders {
      best.get(subject) is some(winner) and (winner == leader or outranks(winner, leader, closes))
    })
    and (every subject, winner in best {
      leaders.get(subject) == winner or (subject_of(winner) == subject and challengers.has(winner))
    })
    and (every reading in challengers {
      best.get(subject_of(reading)) is some(winner) and not outranks(reading, winner, closes)
    })
}

// The winners that are in time are the leaders that don't yield, in the same order.
spec fn keeps_order_of(
  best: Map<Subject, Reading>,
  leaders: Map<Subject, Reading>,
  events: [Event],
  shipment: Str,
  closes: Moment?,
) -> Bool {
  identical(
    best.entry_list().filter(entry => not is_late(entry.value, closes)),
    leaders.entry_list().filter(entry => not yields_to_certified(events, shipment, entry.value)),
  )
}
