// Works out what's still to be posted, given what a ledger says was billed already.
must not panic

import ./adjustment { Adjustment, Hold, Quote }
import ./audit { Reason }
import ./batch { Held, Outcome, rebill_all }
import ./events { Event, Reading }
import ./evidence { Subject, subject_of }
import ./invoice { Invoice }
import ./ledger { Drop, LedgerLine, Posting, balance, sound_chain }
import ./tariff { Tariffs }

pub type Due =
  | post(posting: Posting, billed: Invoice)
  | nothing(shipment: Text)  // Its balance is its billed total.
  | held(Held)

// What to append to the ledger.
pub fn Due.ledger_line(self) -> LedgerLine? {
  match self {
    :post(posting, _) => :posting(posting)
    :nothing(_) => none
    :held(held) => :held(held)
  }
}

// Returns what's due for each shipment that a quote or an event names, in order of their names.
pub fn whats_due(
  tariffs: Tariffs,
  quotes: [Quote],
  reported: [Event],
  lines: [LedgerLine],
) -> List<Due> {
  postings_of = postings_in(lines).group_by(posting => Text(posting.shipment))
  rebill_all(tariffs, quotes, reported)
    .map(outcome => due_for(outcome, postings_of.get(outcome.shipment()) else []))
}

fn postings_in(lines: [LedgerLine]) -> List<Posting> {
  lines.filter_map(line => if line is :posting(posting) { posting } else { none })
}

fn due_for(outcome: Outcome, postings: [Posting]) -> Due {
  match outcome {
    :held(held) => :held(held)
    :adjustment(adjustment) => {
      next = next_posting(adjustment, postings) catch reason {
        return :held(Held { shipment: adjustment.shipment, reason })
      }

      if next is some(posting) {
        :post(posting, adjustment.billed)
      } else {
        :nothing(adjustment.shipment)
      }
    }
  }
}

// `postings` are the shipment's own.
fn next_posting(adjustment: Adjustment, postings: [Posting]) -> Posting? fails Hold {
  chain = sound_chain(postings, adjustment.quoted.total)
  fates = fates_of(adjustment)
  for posting in chain {
    if missing_event(posting, fates) is some(id) { fail :missing_event(id) }
  }

  from = balance(chain, adjustment.quoted.total)
  to = adjustment.billed.total
  if from == to { return none }

  Posting {
    shipment: adjustment.shipment,
    number: chain.size + 1,
    amount: to - from,
    from,
    to,
    cites: adjustment.cited,
    drops: if chain.last() is some(last) { drops_from(last.cites, fates) } else { [] },
  }
}

// What became of each of a shipment's readings.
data Fates { cited: Set<Reading>, uncited: Map<Reading, Reason>, governing: Map<Subject, Reading> }

fn fates_of(adjustment: Adjustment) -> Fates {
  agreeing = adjustment.audit.uncited.filter(entry => entry.reason == :agrees_with_quote)
  governing = adjustment.cited + agreeing.map(entry => entry.reading)
  Fates {
    cited: Set.of(adjustment.cited),
    uncited: Map.of(adjustment.audit.uncited, entry => (entry.reading, entry.reason)),
    governing: Map.of(governing, reading => (subject_of(reading), reading)),
  }
}

fn Fates.has(self, reading: Reading) -> Bool { @cited.has(reading) or @uncited.has(reading) }

// Returns the id of a reading that the posting names, if the events lack it or its withdrawal. The
// whole reading has to match, since different ones can share an id.
fn missing_event(posting: Posting, fates: Fates) -> Text? {
  for reading in posting.cites {
    if not fates.has(reading) { return reading.id }
  }

  for drop in posting.drops {
    if not fates.has(drop.reading)
        or (drop.reason == :withdrawn and fates.uncited.get(drop.reading) != :withdrawn) {
      return drop.reading.id
    }

    if drop.governing is some(reading) and not fates.has(reading) { return reading.id }
  }

  none
}

fn drops_from(cited_before: [Reading], fates: Fates) -> List<Drop> {
  cited_before.filter_map(reading => {
    reason = try fates.uncited.get(reading)
    if reason != :outranked { return Drop { reason, reading } }
    Drop { reason, reading, governing: fates.governing[subject_of(reading)] }
  })
}
