part of adjustment

proof fn cites_the_best(tariff: Tariff, quote: Quote, reported: [Event], history: [Event]) {
  require every reading: Reading {
    stands(history, quote.shipment, reading) == stands(reported, quote.shipment, reading)
  }

  require evidence.governing(history, quote.shipment) returns _

  spec governing = evidence.governing(history, quote.shipment)
  spec cited = differing(tariff, quote, governing)
  claim every reading in cited { stands(reported, quote.shipment, reading) }
  claim every reading in cited { is_unbeaten(reported, quote.shipment, reading) }
  claim misses_no_difference(tariff, quote, reported, cited)
  claim if is_within_tolerance(tariff, quote, reported) { cited.is_empty() }

  prove every _, best in governing { is_unbeaten(reported, quote.shipment, best) }
}

proof fn invoice_shows_load(invoice: Invoice, load: Load, finding: Finding) {
  require invoice.describes(load), reflects(load, finding)
  claim shows(invoice, finding)
}

proof fn delivery_was_declared_or_found(quote: Quote, reported: [Event], cited: List<Reading>) {
  require cited.all(reading => can_apply(quote.declared, reading.finding))
  require every reading in cited { is_unbeaten(reported, quote.shipment, reading) }

  spec load = corrected_load(quote, cited)
  claim load.zone == quote.declared.zone or is_found_in_zone(reported, quote.shipment, load.zone)
  claim every name in load.services {
    quote.declared.services.has(name) or is_found_to_use(reported, quote.shipment, name)
  }
}

proof fn distinct_subjects_have_no_rivals(readings: [Reading]) {
  require every i in 0..readings.size {
    every j in 0..i { subject_of(readings[j]) != subject_of(readings[i]) }
  }

  claim has_no_rivals(findings_of(readings))
}

proof fn finds_what_is_impossible(
  tariff: Tariff,
  quote: Quote,
  reported: [Event],
  history: [Event],
) {
  require every reading: Reading {
    stands(history, quote.shipment, reading) == stands(reported, quote.shipment, reading)
  }

  require evidence.governing(history, quote.shipment) returns _

  spec governing = evidence.governing(history, quote.shipment)
  spec found = impossible_among(tariff, quote, governing)
  claim if found is some(reading) { is_unbeaten(reported, quote.shipment, reading) }
  claim (found is not none) == is_governed_by_impossible(quote, reported)

  prove every _, best in governing { is_unbeaten(reported, quote.shipment, best) }
  prove every reading: Reading {
    if is_unbeaten(reported, quote.shipment, reading)
        and is_impossible_for(quote.declared, reading.finding) {
      governing.get(subject_of(reading)) is some(best)
        and is_impossible_for(quote.declared, best.finding)
    }
  }
}
