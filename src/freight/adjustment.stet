// Rebills one shipment.
part specs/adjustment, lemmas/adjustment

import ./audit { Audit }
import ./corrections {
  can_apply, compare, contradicts, corrected, has_no_rivals, is_explained, is_impossible_for,
  reflects,
}
import ./events { Event, Finding, Reading, agree_about, history_of, was_reported }
import ./invoice { Invoice, Load, Terms, price }
import ./quote { Quote }
import ./ranking {
  Subject, are_rivals, counts, is_best, is_in_time, may_govern, outranks, subject_of,
  yields_to_certified,
}
import ./tariff { Tariff, Tariffs }
import ./units { Dollars, Name }
import ./withdrawals { has_no_doubts, is_in_doubt, is_withdrawn, stands }

// The difference between two invoices' totals.
pub type Net = Dollars where -2_000_000_000_000_000 <= it <= 2_000_000_000_000_000

// An adjustment is always measured from the quote, so it replaces any earlier one.
pub data Adjustment {
  shipment: Name,
  net: Net,  // The shipper owes this, or is owed it if it's negative.
  quoted: Invoice,
  billed: Invoice,
  cited: List<Reading>,  // the readings that replaced something that was declared
  audit: Audit,
}

// Why a shipment can't be billed until someone looks at it.
pub type Hold =
  | unknown_tariff(Text)
  | unknown_zone(Text)
  | unknown_service(Text)
  | quote_mismatch(Mismatch)
  | unclear_withdrawal(Text)  // It names no device, and several devices used this id.
  | impossible_reading(Text)  // The reading with this id governs one of the quote's pallets.
  | conflicting_quotes
  | no_quote
  | broken_ledger(Int)   // This is the lowest posting number at fault.
  | missing_event(Text)  // A posting names a reading with this id. It or its withdrawal is missing.

pub data Mismatch { quoted: Dollars, by_tariff: Dollars }

// Works out the shipment's net adjustment from everything that has been reported so far. Other
// shipments' events are ignored. rules.stet proves the shipper's rules from these claims.
pub fn rebill(tariffs: Tariffs, quote: Quote, reported: [Event]) -> Adjustment fails Hold {
  // The net is the difference between two prices: of what was declared, and of that as corrected by
  // the cited readings alone.
  claim if succeeds {
    result.shipment == quote.shipment
      and result.quoted == price(tariffs[quote.tariff], quote.terms, quote.declared)
      and result.billed
        == price(tariffs[quote.tariff], quote.terms, corrected_load(quote, result.cited))
      and result.quoted.total == (quote.total else result.quoted.total)
      and result.quoted.total + result.net == result.billed.total
  }

  claim if succeeds {
    cites_what_governs(tariffs[quote.tariff], quote, reported, result.cited)
  }

  claim if succeeds {
    accounts_for(result.cited, result.audit, reported, quote.shipment, quote.closes)
  }

  // Nothing is billed while a withdrawal is unclear or an impossible reading governs, and a
  // shipment is only held for a reason that's true.
  claim if succeeds { has_no_doubts(reported, quote.shipment) }
  claim if succeeds { not is_governed_by_impossible(quote, reported) }
  claim if fails hold { is_true_shipment_hold(tariffs, quote, reported, hold) }

  history = history_of(reported, quote.shipment)
  tariff = tariffs.get(quote.tariff) else fail :unknown_tariff(quote.tariff)
  quoted = price_or_hold(tariff, quote.terms, quote.declared)
  if quote.total is some(total) and total != quoted.total {
    fail :quote_mismatch(Mismatch { quoted: total, by_tariff: quoted.total })
  }

  proof withdrawals.has_same_doubts(history, reported, quote.shipment)
  if withdrawals.unclear_withdrawal(history, quote.shipment) is some(id) {
    fail :unclear_withdrawal(id)
  }

  governing = ranking.governing(history, quote.shipment, quote.closes)
  proof finds_what_is_impossible(tariff, quote, reported, history)
  if impossible_among(tariff, quote, governing) is some(reading) {
    fail :impossible_reading(reading.id)
  }

  cited = differing(tariff, quote, governing)
  proof cites_the_best(tariff, quote, reported, history)
  proof delivery_was_declared_or_found(quote, reported, cited)
  billed = price_or_hold(tariff, quote.terms, corrected_load(quote, cited))
  proof audit_is_complete(tariff, quote, reported, history)
  Adjustment {
    shipment: quote.shipment,
    net: billed.total - quoted.total,
    quoted,
    billed,
    cited,
    audit: audit_of(tariff, quote, history, governing),
  }
}

fn audit_of(
  tariff: Tariff,
  quote: Quote,
  history: [Event],
  governing: Map<Subject, Reading>,
) -> Audit {
  audit.audit(history, quote.shipment, quote.closes, governing, reading => {
    compare(tariff.tolerance, quote.declared, reading.finding)
  })
}

fn impossible_among(tariff: Tariff, quote: Quote, governing: Map<Subject, Reading>) -> Reading? {
  claim if result is some(found) {
    is_impossible_for(quote.declared, found.finding)
      and any _, reading in governing { reading == found }
  }

  claim if result is none {
    every _, reading in governing { not is_impossible_for(quote.declared, reading.finding) }
  }

  for _, reading in governing {
    if compare(tariff.tolerance, quote.declared, reading.finding) == :impossible { return reading }
  }

  none
}

fn differing(tariff: Tariff, quote: Quote, governing: Map<Subject, Reading>) -> List<Reading> {
  claim every reading in result {
    governing.values().has(reading)
      and contradicts(tariff.tolerance, quote.declared, reading.finding)
  }

  claim every _, reading in governing {
    if contradicts(tariff.tolerance, quote.declared, reading.finding) { result.has(reading) }
  }

  claim if every subject, reading in governing { subject_of(reading) == subject } {
    has_no_rivals(findings_of(result))
  } by {
    distinct_subjects_have_no_rivals(result)
  }

  governing.values()
    .filter(reading => compare(tariff.tolerance, quote.declared, reading.finding) == :differs)
}

pub fn corrected_load(quote: Quote, cited: [Reading]) -> Load {
  proved require cited.all(reading => can_apply(quote.declared, reading.finding))
  claim is_explained(quote.declared, result, findings_of(cited))
  claim if has_no_rivals(findings_of(cited)) {
    every reading in cited { reflects(result, reading.finding) }
  }

  corrected(quote.declared, cited.map(reading => reading.finding))
}

fn price_or_hold(tariff: Tariff, terms: Terms, load: Load) -> Invoice fails Hold {
  price(tariff, terms, load) catch missing {
    fail match missing {
      :zone(name) => Hold.unknown_zone(name)
      :service(name) => Hold.unknown_service(name)
    }
  }
}
