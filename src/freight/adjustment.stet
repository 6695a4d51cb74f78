// Rebills one shipment.
import json { Json }
import ./audit { Audit }
import ./corrections { can_apply, compare, contradicts, corrected }
import ./events { Event, Reading, has_same_events, in_standard_order }
import ./evidence { are_rivals, outranks, stands }
import ./invoice { Invoice, Load, Terms, price }
import ./tariff { Tariff, Tariffs }
import ./units { Dollars, Name }

pub data Quote {
  shipment: Name,
  tariff: Name,
  terms: Terms,
  declared: Load,
  total: Dollars?,  // If it's given, it has to be what the tariff makes of the rest.
}

pub Quote is Json

// The difference between two invoices' totals.
pub type Net = Dollars where -2_000_000_000_000_000 <= it <= 2_000_000_000_000_000

// An adjustment is always measured from the quote, so it replaces any earlier one.
pub data Adjustment {
  shipment: Name,
  net: Net,  // The shipper owes this, or is owed it if it's negative.
  quoted: Invoice,
  billed: Invoice,
  cited: List<Reading>,  // the readings that replaced something that was declared
  audit: Audit,
}

// Why a shipment can't be billed until someone looks at it.
pub type Hold =
  | unknown_tariff(Text)
  | unknown_zone(Text)
  | unknown_service(Text)
  | quote_mismatch(Mismatch)
  | conflicting_quotes
  | no_quote

pub data Mismatch { quoted: Dollars, by_tariff: Dollars }

// Works out the shipment's net adjustment from everything that has been reported so far. Other
// shipments' events are ignored.
pub fn rebill(tariffs: Tariffs, quote: Quote, reported: [Event]) -> Adjustment fails Hold {
  claim if succeeds {
    result.shipment == quote.shipment
      and result.quoted == price(tariffs[quote.tariff], quote.terms, quote.declared)
      and result.quoted.total == (quote.total else result.quoted.total)
      and result.quoted.total + result.net == result.billed.total
  }

  // The bill is the price of what was declared, as corrected by the cited readings alone.
  claim if succeeds {
    result.billed == price(tariffs[quote.tariff], quote.terms, corrected_load(quote, result.cited))
  }

  claim if succeeds and result.cited.is_empty() {
    result.billed == result.quoted and result.net == 0
  }

  // A sound quote stands, and isn't held, unless some reading is out of tolerance.
  claim if is_sound(tariffs, quote)
      and is_within_tolerance(tariffs[quote.tariff], quote, reported) {
    succeeds and result.cited.is_empty()
  }

  // A reading is never cited if it was withdrawn, or is within tolerance.
  claim if succeeds {
    every reading in result.cited {
      stands(reported, quote.shipment, reading)
        and contradicts(tariffs[quote.tariff].tolerance, quote.declared, reading.finding)
    }
  }

  // Nor if a better one stands, even one that's within tolerance.
  claim if succeeds {
    every reading in result.cited {
      every rival: Reading {
        if stands(reported, quote.shipment, rival) and are_rivals(rival.finding, reading.finding) {
          not outranks(rival, reading) and (reading.certified or not rival.certified)
        }
      }
    }
  }

  // A difference is only passed over for a reading that ranks at least as high.
  claim if succeeds {
    every reading: Reading {
      if stands(reported, quote.shipment, reading)
          and contradicts(tariffs[quote.tariff].tolerance, quote.declared, reading.finding) {
        result.cited.has(reading) or has_rival(reported, quote.shipment, reading)
      }
    }
  }

  history = in_standard_order(reported)
  tariff = tariffs.get(quote.tariff) else fail :unknown_tariff(quote.tariff)
  quoted = price_or_hold(tariff, quote.terms, quote.declared)
  if quote.total is some(total) and total != quoted.total {
    fail :quote_mismatch(Mismatch { quoted: total, by_tariff: quoted.total })
  }

  governing = evidence.governing(history, quote.shipment)
  cited = governing.values().filter(reading => differs(tariff, quote, reading))
  prove every reading in cited {
    stands(reported, quote.shipment, reading)
      and contradicts(tariff.tolerance, quote.declared, reading.finding)
  }

  prove if not cited.is_empty() {
    cited.has(cited[0]) and not is_within_tolerance(tariff, quote, reported)
  }

  billed = price_or_hold(tariff, quote.terms, corrected_load(quote, cited))
  Adjustment {
    shipment: quote.shipment,
    net: billed.total - quoted.total,
    quoted,
    billed,
    cited,
    audit: audit.audit(history, quote.shipment, governing, reading => {
      compare(tariff.tolerance, quote.declared, reading.finding)
    }),
  }
}

spec fn is_sound(tariffs: Tariffs, quote: Quote) -> Bool {
  tariffs.get(quote.tariff) is some(tariff)
    and price(tariff, quote.terms, quote.declared) returns quoted
    and quoted.total == (quote.total else quoted.total)
}

spec fn is_within_tolerance(tariff: Tariff, quote: Quote, reported: [Event]) -> Bool {
  every reading: Reading {
    not stands(reported, quote.shipment, reading)
      or not contradicts(tariff.tolerance, quote.declared, reading.finding)
  }
}

spec fn has_rival(reported: [Event], shipment: Str, reading: Reading) -> Bool {
  any rival: Reading {
    rival != reading
      and stands(reported, shipment, rival)
      and are_rivals(rival.finding, reading.finding)
      and not outranks(reading, rival)
  }
}

fn differs(tariff: Tariff, quote: Quote, reading: Reading) -> Bool {
  compare(tariff.tolerance, quote.declared, reading.finding) == :differs
}

fn corrected_load(quote: Quote, cited: [Reading]) -> Load {
  require cited.all(reading => can_apply(quote.declared, reading.finding))

  corrected(quote.declared, cited.map(reading => reading.finding))
}

fn price_or_hold(tariff: Tariff, terms: Terms, load: Load) -> Invoice fails Hold {
  price(tariff, terms, load) catch missing {
    fail match missing {
      :zone(name) => Hold.unknown_zone(name)
      :service(name) => Hold.unknown_service(name)
    }
  }
}

pub proof fn order_and_repeats_never_matter(
  tariffs: Tariffs,
  quote: Quote,
  a: [Event],
  b: [Event],
) {
  require has_same_events(a, b)
  claim if rebill(tariffs, quote, a) returns adjustment { rebill(tariffs, quote, b) == adjustment }

  events.has_one_standard_order(a, b)
}
