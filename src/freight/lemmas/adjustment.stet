part of adjustment

// Adding or taking away late readings does just one thing to a bill: an uncertified reading isn't
// cited while a late certified one outranks it.
pub proof fn late_readings_only_outrank_uncertified_ones(
  tariffs: Tariffs,
  quote: Quote,
  a: [Event],
  b: [Event],
) {
  require every event in a { b.has(event) or is_after_closing(event, quote) }
  require every event in b { a.has(event) or is_after_closing(event, quote) }
  claim if rebill(tariffs, quote, a) returns one and rebill(tariffs, quote, b) returns other {
    every reading in one.cited {
      other.cited.has(reading)
        or (yields_to_certified(b, quote.shipment, reading)
          and not yields_to_certified(a, quote.shipment, reading))
    }
  }

  claim if rebill(tariffs, quote, a) returns one
      and rebill(tariffs, quote, b) returns other
      and ranking.same_readings_yield(a, b, quote.shipment, quote.closes) {
    one.billed == other.billed and one.cited == other.cited
  }

  prove every reading: Reading {
    counts(a, quote.shipment, quote.closes, reading)
      == counts(b, quote.shipment, quote.closes, reading)
  }

  if rebill(tariffs, quote, a) returns one and rebill(tariffs, quote, b) returns other {
    cited_is_what_differs(tariffs, quote, a)
    cited_is_what_differs(tariffs, quote, b)
    same_readings_differ(tariffs[quote.tariff], quote, a, b)
    prove every reading in one.cited { not yields_to_certified(a, quote.shipment, reading) }
    prove every reading in one.cited {
      other.cited.has(reading) or yields_to_certified(b, quote.shipment, reading)
    }
  }
}

proof fn cited_is_what_differs(tariffs: Tariffs, quote: Quote, reported: [Event]) {
  claim if rebill(tariffs, quote, reported) returns found {
    history = history_of(reported, quote.shipment)
    ranking.governing(history, quote.shipment, quote.closes) returns _
      and identical(
        found.cited,
        differing(
          tariffs[quote.tariff],
          quote,
          ranking.governing(history, quote.shipment, quote.closes),
        ),
      )
  }
}

pub proof fn only_its_own_events_matter(tariffs: Tariffs, quote: Quote, a: [Event], b: [Event]) {
  require agree_about(a, b, quote.shipment)
  claim if rebill(tariffs, quote, a) returns adjustment { rebill(tariffs, quote, b) == adjustment }
  claim if rebill(tariffs, quote, a) fails hold { rebill(tariffs, quote, b) fails hold }

  events.has_one_history(a, b, quote.shipment)
}

proof fn cites_the_best(tariff: Tariff, quote: Quote, reported: [Event], history: [Event]) {
  require every reading: Reading {
    stands(history, quote.shipment, reading) == stands(reported, quote.shipment, reading)
  }

  require ranking.governing(history, quote.shipment, quote.closes) returns _

  spec governing = ranking.governing(history, quote.shipment, quote.closes)
  spec cited = differing(tariff, quote, governing)
  claim every reading in cited { counts(reported, quote.shipment, quote.closes, reading) }
  claim every reading in cited { may_govern(reported, quote.shipment, quote.closes, reading) }
  claim misses_no_difference(tariff, quote, reported, cited)

  // The history and the stream have the same best readings.
  prove every reading: Reading {
    is_best(history, quote.shipment, quote.closes, reading)
      == is_best(reported, quote.shipment, quote.closes, reading)
  }

  prove every _, best in governing { may_govern(reported, quote.shipment, quote.closes, best) }
}

proof fn same_readings_differ(tariff: Tariff, quote: Quote, a: [Event], b: [Event]) {
  spec shipment = quote.shipment
  spec closes = quote.closes

  require every reading: Reading {
    counts(a, shipment, closes, reading) == counts(b, shipment, closes, reading)
  }

  require ranking.governing(history_of(a, shipment), shipment, closes) returns _
  require ranking.governing(history_of(b, shipment), shipment, closes) returns _

  spec history_a = history_of(a, shipment)
  spec history_b = history_of(b, shipment)
  spec governing_a = ranking.governing(history_a, shipment, closes)
  spec governing_b = ranking.governing(history_b, shipment, closes)
  spec one = differing(tariff, quote, governing_a)
  spec other = differing(tariff, quote, governing_b)
  claim every reading in one {
    other.has(reading) or yields_to_certified(b, shipment, reading)
  }

  claim if ranking.same_readings_yield(a, b, shipment, closes) { identical(one, other) }

  ranking.history_ranks_alike(a, shipment, closes)
  ranking.history_ranks_alike(b, shipment, closes)
  ranking.same_readings_govern(history_a, history_b, shipment, closes)
  prove every reading in governing_a.values() {
    governing_b.values().has(reading) or yields_to_certified(history_b, shipment, reading)
  }

  prove every reading in one { other.has(reading) or not governing_b.values().has(reading) }
}

proof fn delivery_was_declared_or_found(quote: Quote, reported: [Event], cited: List<Reading>) {
  require cited.all(reading => can_apply(quote.declared, reading.finding))
  require every reading in cited { may_govern(reported, quote.shipment, quote.closes, reading) }

  spec load = corrected_load(quote, cited)
  claim load.zone == quote.declared.zone or is_found_in_zone(reported, quote, load.zone)
  claim every name in load.services {
    quote.declared.services.has(name) or is_found_to_use(reported, quote, name)
  }
}

proof fn distinct_subjects_have_no_rivals(readings: [Reading]) {
  require every i in 0..readings.size {
    every j in 0..i { subject_of(readings[j]) != subject_of(readings[i]) }
  }

  claim has_no_rivals(findings_of(readings))
}

proof fn finds_what_is_impossible(
  tariff: Tariff,
  quote: Quote,
  reported: [Event],
  history: [Event],
) {
  require every reading: Reading {
    stands(history, quote.shipment, reading) == stands(reported, quote.shipment, reading)
  }

  require ranking.governing(history, quote.shipment, quote.closes) returns _

  spec governing = ranking.governing(history, quote.shipment, quote.closes)
  spec found = impossible_among(tariff, quote, governing)
  claim if found is some(reading) { may_govern(reported, quote.shipment, quote.closes, reading) }
  claim (found is not none) == is_governed_by_impossible(quote, reported)

  prove every _, best in governing { may_govern(reported, quote.shipment, quote.closes, best) }
  prove every reading: Reading {
    if may_govern(reported, quote.shipment, quote.closes, reading) {
      governing.get(subject_of(reading)) is some(best)
        and are_rivals(best.finding, reading.finding)
        and not outranks(best, reading, quote.closes)
        and not outranks(reading, best, quote.closes)
    }
  }

  prove every reading: Reading {
    if may_govern(reported, quote.shipment, quote.closes, reading)
        and is_impossible_for(quote.declared, reading.finding) {
      governing.get(subject_of(reading)) is some(best)
        and is_impossible_for(quote.declared, best.finding)
    }
  }
}

proof fn audit_is_complete(tariff: Tariff, quote: Quote, reported: [Event], history: [Event]) {
  require agree_about(history, reported, quote.shipment)
  require ranking.governing(history, quote.shipment, quote.closes) returns _

  spec governing = ranking.governing(history, quote.shipment, quote.closes)

  require impossible_among(tariff, quote, governing) is none

  spec cited = differing(tariff, quote, governing)
  spec listed = audit_of(tariff, quote, history, governing)
  claim accounts_for(cited, listed, reported, quote.shipment, quote.closes)

  prove every reading: Reading {
    was_reported(history, quote.shipment, reading)
        == was_reported(reported, quote.shipment, reading)
      and is_withdrawn(history, quote.shipment, reading)
        == is_withdrawn(reported, quote.shipment, reading)
  }

  prove every _, best in governing { may_govern(reported, quote.shipment, quote.closes, best) }
  prove every _, best in governing {
    compare(tariff.tolerance, quote.declared, best.finding) == :unknown_pallet
      or cited.has(best)
      or any entry in listed.uncited {
        entry.reason == :agrees_with_quote and entry.reading == best
      }
  }

  prove every entry in listed.uncited {
    if entry.reason == :outranked and governing.has(subject_of(entry.reading)) {
      governing.get(subject_of(entry.reading)) is some(best)
        and subject_of(best) == subject_of(entry.reading)
        and compare(tariff.tolerance, quote.declared, best.finding) != :unknown_pallet
    }
  }

  // A cited reading governs and differs, so the audit has no reason to list it.
  prove every reading in cited {
    governing.get(subject_of(reading)) == reading
      and compare(tariff.tolerance, quote.declared, reading.finding) == :differs
  }

  prove every entry in listed.uncited { not cited.has(entry.reading) }

  // If nothing governs an outranked reading's subject, it lost to a late one.
  prove every reading: Reading {
    is_best(history, quote.shipment, quote.closes, reading)
      == is_best(reported, quote.shipment, quote.closes, reading)
  }

  prove every entry in listed.uncited {
    if entry.reason == :outranked and not governing.has(subject_of(entry.reading)) {
      stands(history, quote.shipment, entry.reading)
        and is_rightly_outranked(
          entry.reading, cited, listed, reported, quote.shipment, quote.closes,
        )
    }
  }

  prove every entry in listed.uncited {
    entry.reason != :outranked
      or is_rightly_outranked(entry.reading, cited, listed, reported, quote.shipment, quote.closes)
  }
}

pub proof fn accounts_for_both(found: Adjustment, closes: Moment?, a: [Event], b: [Event]) {
  spec shipment = found.shipment
  claim if agree_about(a, b, shipment)
      and accounts_for(found.cited, found.audit, a, shipment, closes) {
    accounts_for(found.cited, found.audit, b, shipment, closes)
  }

  if agree_about(a, b, shipment) {
    prove every reading: Reading {
      was_reported(a, shipment, reading) == was_reported(b, shipment, reading)
        and is_withdrawn(a, shipment, reading) == is_withdrawn(b, shipment, reading)
    }
  }
}
