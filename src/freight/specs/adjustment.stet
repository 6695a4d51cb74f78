part of adjustment

// Each reading is either cited or listed. It's listed as withdrawn just if it was, and otherwise as
// late just if it was. One that's cited or agrees with the quote may govern, and one that's
// outranked lost to the best.
pub spec fn accounts_for(
  cited: [Reading],
  listed: Audit,
  reported: [Event],
  shipment: Str,
  closes: Moment?,
) -> Bool {
  opaque
  (every reading: Reading {
    was_reported(reported, shipment, reading)
      == (cited.has(reading) or any entry in listed.uncited { entry.reading == reading })
  })
    and (every reading in cited { may_govern(reported, shipment, closes, reading) })
    and (every entry in listed.uncited {
      not cited.has(entry.reading)
        and (entry.reason == :withdrawn) == is_withdrawn(reported, shipment, entry.reading)
        and (entry.reason is :withdrawn
          or (entry.reason != :late) == is_in_time(entry.reading, closes))
        and (entry.reason != :agrees_with_quote
          or may_govern(reported, shipment, closes, entry.reading))
        and (entry.reason != :outranked
          or is_rightly_outranked(entry.reading, cited, listed, reported, shipment, closes))
    })
}

// The best reading of the same thing is cited, is listed as agreeing with the quote, or is late.
spec fn is_rightly_outranked(
  loser: Reading,
  cited: [Reading],
  listed: Audit,
  reported: [Event],
  shipment: Str,
  closes: Moment?,
) -> Bool {
  any best: Reading {
    subject_of(best) == subject_of(loser)
      and is_best(reported, shipment, closes, best)
      and (cited.has(best) or not is_in_time(best, closes) or any entry in listed.uncited {
        entry.reason == :agrees_with_quote and entry.reading == best
      })
  }
}

// Each cited reading may govern and is out of tolerance, no two are about the same thing, and none
// is left out.
pub spec fn cites_what_governs(
  tariff: Tariff,
  quote: Quote,
  reported: [Event],
  cited: [Reading],
) -> Bool {
  (every reading in cited {
    may_govern(reported, quote.shipment, quote.closes, reading)
      and contradicts(tariff.tolerance, quote.declared, reading.finding)
  })
    and has_no_rivals(findings_of(cited))
    and misses_no_difference(tariff, quote, reported, cited)
}

// A difference is only passed over if the best reading of the same thing is cited, late or within
// tolerance. So two differences that tie can't excuse each other.
spec fn misses_no_difference(
  tariff: Tariff,
  quote: Quote,
  reported: [Event],
  cited: [Reading],
) -> Bool {
  opaque
  every reading: Reading {
    if counts(reported, quote.shipment, quote.closes, reading)
        and contradicts(tariff.tolerance, quote.declared, reading.finding) {
      any best: Reading {
        are_rivals(best.finding, reading.finding)
          and is_best(reported, quote.shipment, quote.closes, best)
          and (cited.has(best)
            or not is_in_time(best, quote.closes)
            or not contradicts(tariff.tolerance, quote.declared, best.finding))
      }
    }
  }
}

pub spec fn is_governed_by_impossible(quote: Quote, reported: [Event]) -> Bool {
  opaque
  any reading: Reading {
    may_govern(reported, quote.shipment, quote.closes, reading)
      and is_impossible_for(quote.declared, reading.finding)
  }
}

// A zone or a service only holds a shipment up if it was declared, or is in a reading that may
// govern.
pub spec fn is_true_shipment_hold(
  tariffs: Tariffs,
  quote: Quote,
  reported: [Event],
  hold: Hold,
) -> Bool {
  match hold {
    :unknown_tariff(name) => name == quote.tariff and not tariffs.has(name)
    :unknown_zone(name) => tariffs.get(quote.tariff) is some(tariff)
      and not tariff.zones.has(name)
      and (name == quote.declared.zone or is_found_in_zone(reported, quote, name))
    :unknown_service(name) => tariffs.get(quote.tariff) is some(tariff)
      and not tariff.services.has(name)
      and (quote.declared.services.has(name) or is_found_to_use(reported, quote, name))
    :quote_mismatch(totals) => tariffs.get(quote.tariff) is some(tariff)
      and price(tariff, quote.terms, quote.declared) returns invoice
      and totals.by_tariff == invoice.total
      and quote.total == totals.quoted
      and totals.quoted != totals.by_tariff
    :unclear_withdrawal(id) => any reading: Reading {
      is_in_doubt(reported, quote.shipment, reading) and reading.id == id
    }
    :impossible_reading(id) => any reading: Reading {
      may_govern(reported, quote.shipment, quote.closes, reading)
        and is_impossible_for(quote.declared, reading.finding)
        and reading.id == id
    }
    :conflicting_quotes | :no_quote | :broken_ledger(_) | :missing_event(_) => false
  }
}

spec fn is_found_in_zone(reported: [Event], quote: Quote, zone: Str) -> Bool {
  any reading: Reading {
    may_govern(reported, quote.shipment, quote.closes, reading)
      and reading.finding is :zone(d)
      and d.zone == zone
  }
}

spec fn is_found_to_use(reported: [Event], quote: Quote, service: Str) -> Bool {
  any reading: Reading {
    may_govern(reported, quote.shipment, quote.closes, reading)
      and reading.finding is :service(u)
      and u.service == service
      and u.provided
  }
}

pub spec fn findings_of(readings: [Reading]) -> [Finding] {
  readings.map(reading => reading.finding)
}

spec fn is_after_closing(event: Event, quote: Quote) -> Bool {
  event is :reading(reading) and quote.closes is some(closes) and reading.at > closes
}
