part of ranking

// So a reading's device, time, id and value never keep it apart from a rival.
pub proof fn only_rivals_share_a_subject(a: Reading, b: Reading) {
  claim (subject_of(a) == subject_of(b)) == are_rivals(a.finding, b.finding)
}

// Sorting the events, and leaving out other shipments', changes none of this.
pub proof fn history_ranks_alike(events: [Event], shipment: Str, closes: Moment?) {
  spec history = history_of(events, shipment)
  claim every reading: Reading {
    stands(history, shipment, reading) == stands(events, shipment, reading)
  }

  claim every reading: Reading {
    yields_to_certified(history, shipment, reading)
      == yields_to_certified(events, shipment, reading)
  }

  claim every reading: Reading {
    is_best(history, shipment, closes, reading) == is_best(events, shipment, closes, reading)
  }
}

proof fn two_rounds_find_the_best(
  events: [Event],
  shipment: Str,
  closes: Moment?,
  in_time: [read Reading],
  late: [read Reading],
  leaders: Map<Subject, Reading>,
  best: Map<Subject, Reading>,
) {
  require every reading: Reading {
    in_time.has(reading) == counts(events, shipment, closes, reading)
      and late.has(reading)
        == (stands(events, shipment, reading) and not is_in_time(reading, closes))
  }

  require is_after_challenges(leaders, Map(), in_time, closes)
  require is_after_challenges(best, leaders, late, closes)

  claim every subject, reading in best {
    subject_of(reading) == subject and is_best(events, shipment, closes, reading)
  }

  claim every reading: Reading {
    if stands(events, shipment, reading) { best.has(subject_of(reading)) }
  }

  claim keeps_order_of(best, leaders, events, shipment, closes)

  prove every subject, reading in leaders {
    subject_of(reading) == subject and counts(events, shipment, closes, reading)
  }

  prove every subject, reading in best {
    subject_of(reading) == subject and stands(events, shipment, reading)
  }

  prove every reading: Reading {
    if stands(events, shipment, reading) {
      best.get(subject_of(reading)) is some(winner) and not outranks(reading, winner, closes)
    }
  }

  prove every _, reading in best { is_best(events, shipment, closes, reading) }

  // A leader is replaced by a late reading just if it yields.
  prove every subject, leader in leaders {
    best.get(subject) is some(winner)
      and is_late(winner, closes) == yields_to_certified(events, shipment, leader)
      and (is_late(winner, closes) or winner == leader)
  }

  filter_alike(
    best.entry_list(),
    leaders.entry_list(),
    entry => not is_late(entry.value, closes),
    entry => not yields_to_certified(events, shipment, entry.value),
  )
}

// The filters keep the same items, in the same places.
proof fn filter_alike<T: Exact>(xs: [T], ys: [T], f: fn(T) -> Bool, g: fn(T) -> Bool) {
  require xs.size >= ys.size
  require every i in 0..ys.size {
    f(xs[i]) == g(ys[i]) and (not f(xs[i]) or identical(xs[i], ys[i]))
  }

  require every i in ys.size..xs.size { not f(xs[i]) }
  claim identical(xs.filter(f), ys.filter(g))

  if xs.size > 0 {
    filter_alike(xs[..xs.size - 1], ys[..min(ys.size, xs.size - 1)], f, g)
  }
}

proof fn in_time_readings_keep_their_order(events: [Event], shipment: Str, closes: Moment?) {
  require is_in_standard_order(events)
  claim standing_readings(events, shipment)
    .filter(reading => not is_late(reading, closes))
    .strictly_sorted((a, b) => is_before(a, b))
}

// So a reading that doesn't count can't even settle a tie. It can only make another yield.
pub proof fn same_readings_govern(a: [Event], b: [Event], shipment: Str, closes: Moment?) {
  require is_in_standard_order(a), is_in_standard_order(b)
  require every reading: Reading {
    counts(a, shipment, closes, reading) == counts(b, shipment, closes, reading)
  }

  claim every reading in governing(a, shipment, closes).values() {
    governing(b, shipment, closes).values().has(reading)
      or yields_to_certified(b, shipment, reading)
  }

  claim if same_readings_yield(a, b, shipment, closes) {
    identical(governing(a, shipment, closes).values(), governing(b, shipment, closes).values())
  }

  in_time_readings_keep_their_order(a, shipment, closes)
  in_time_readings_keep_their_order(b, shipment, closes)
  spec in_time = standing_readings(a, shipment).filter(reading => not is_late(reading, closes))
  same_members_sorted(
    in_time,
    standing_readings(b, shipment).filter(reading => not is_late(reading, closes)),
    (x, y) => is_before(x, y),
  )

  if governing(a, shipment, closes) returns _ and governing(b, shipment, closes) returns _ {
    spec leaders = with_challengers(Map(), in_time, closes).entry_list()
    prove every entry in leaders { counts(a, shipment, closes, entry.value) }
    prove identical(
      governing(a, shipment, closes).entry_list(),
      leaders.filter(entry => not yields_to_certified(a, shipment, entry.value)),
    )
    prove identical(
      governing(b, shipment, closes).entry_list(),
      leaders.filter(entry => not yields_to_certified(b, shipment, entry.value)),
    )

    prove every entry in governing(b, shipment, closes).entry_list() {
      governing(b, shipment, closes).values().has(entry.value)
    }

    prove every reading in governing(a, shipment, closes).values() {
      any entry in leaders { entry.value == reading }
    }

    if same_readings_yield(a, b, shipment, closes) {
      filter_same(
        leaders,
        entry => not yields_to_certified(a, shipment, entry.value),
        entry => not yields_to_certified(b, shipment, entry.value),
      )
    }
  }
}
