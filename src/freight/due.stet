// Works out what's still to be posted, given what a ledger says was billed already.
part specs/due, lemmas/due

must not panic

import ./adjustment { Adjustment, Hold }
import ./audit { Audit, Reason }
import ./batch { Batch, Held, Outcome, by_shipment, closes_for, is_accounted_for, rebill_all }
import ./events { Event, Reading, agree_about, in_standard_order, was_reported }
import ./invoice { Invoice }
import ./ledger {
  Drop, LedgerLine, Posting, balance, cents_in, is_chain_of, is_first_fault, sound_chain,
}
import ./missing { has_events_of, lacks, missing_event }
import ./quote { Quote }
import ./ranking { is_best, subject_of }
import ./tariff { Tariffs }
import ./withdrawals { is_withdrawn }

// `warnings` is the shipment's audit, but of the uncited readings it has only those of a pallet
// that isn't in the quote.
pub type Due =
  | post(posting: Posting, billed: Invoice, warnings: Audit)
  | nothing(shipment: Text, warnings: Audit)  // Its balance is its billed total.
  | held(Held)

// What to append to the ledger.
pub fn Due.ledger_line(self) -> LedgerLine? {
  match self {
    :post(posting, _, _) => :posting(posting)
    :nothing(_, _) => none
    :held(held) => :held(held)
  }
}

// Returns what's due for each shipment that a quote or an event names, in order of their names.
pub fn whats_due(
  tariffs: Tariffs,
  quotes: [Quote],
  reported: [Event],
  lines: [LedgerLine],
) -> List<Due> {
  spec outcomes = rebill_all(tariffs, quotes, reported)

  // This works out what `rebill_all` does, so all that's claimed of that holds of these outcomes.
  claim rebill_all(tariffs, quotes, reported) returns _
  claim result.size == outcomes.size
  claim every i in 0..result.size {
    is_due_in_run(result[i], outcomes[i], quotes, reported, lines)
  }

  postings_of = postings_in(lines).group_by(posting => Text(posting.shipment))
  batch = by_shipment(quotes, in_standard_order(reported))
  prove every shipment in batch.shipments {
    identical(postings_of.get(shipment) else [], postings_for(shipment, lines))
      and agree_about(batch.history(shipment), reported, shipment)
      and batch.closes(shipment) == closes_for(shipment, quotes)
  }

  dues = batch.outcomes(tariffs).map(outcome => {
    shipment = outcome.shipment()
    postings = postings_of.get(shipment) else []
    due_for(outcome, postings, batch.history(shipment), batch.closes(shipment))
  })

  prove rebill_all(tariffs, quotes, reported) returns _
  prove identical(outcomes, batch.outcomes(tariffs))
  prove dues.size == batch.shipments.size and outcomes.size == dues.size
  prove every i in 0..dues.size { outcomes[i].shipment() == batch.shipments[i] }
  proof all_are_due(dues, outcomes, batch, quotes, reported, lines)
  dues
}

fn postings_in(lines: [LedgerLine]) -> List<Posting> {
  claim every posting: Posting { result.has(posting) == lines.has(:posting(posting)) }

  lines.filter_map(line => if line is :posting(posting) { posting } else { none })
}

// `postings` and `history` are the shipment's own. The history is in the standard order, as it is
// in `rebill`, so a tie has the same winner here as there.
fn due_for(outcome: Outcome, postings: [Posting], history: [Event], closes: Moment?) -> Due {
  proved require if outcome is :adjustment(found) { is_accounted_for(found, history, closes) }
  claim is_due(result, outcome, postings, history, closes)

  match outcome {
    :held(held) => :held(held)
    :adjustment(adjustment) => {
      next = next_posting(adjustment, postings, history, closes) catch reason {
        return :held(Held { shipment: adjustment.shipment, reason })
      }

      warnings = adjustment.audit.warnings()
      if next is some(posting) {
        :post(posting, adjustment.billed, warnings)
      } else {
        :nothing(adjustment.shipment, warnings)
      }
    }
  }
}

fn next_posting(
  adjustment: Adjustment,
  postings: [Posting],
  history: [Event],
  closes: Moment?,
) -> Posting? fails Hold {
  proved require is_accounted_for(adjustment, history, closes)
  claim if succeeds { is_next(result, adjustment, postings, history, closes) }
  claim if fails hold { is_true_ledger_hold(hold, adjustment, postings, history) }

  chain = sound_chain(postings, adjustment.quoted.total)
  if missing_event(chain, history, adjustment.shipment) is some(id) { fail :missing_event(id) }

  prove if chain.last() is some(last) {
    every reading in last.cites {
      not lacks(history, adjustment.shipment, last, reading.id)
        and was_reported(history, adjustment.shipment, reading)
    }
  }

  from = balance(chain, adjustment.quoted.total)
  to = adjustment.billed.total
  if from == to { return none }

  Posting {
    shipment: adjustment.shipment,
    number: chain.size + 1,
    amount: to - from,
    from,
    to,
    cites: adjustment.cited,
    drops: if chain.last() is some(last) {
      drops_from(last.cites, adjustment, history, closes)
    } else {
      []
    },
  }
}

// Returns the readings that were cited before and aren't now, each with the audit's reason.
fn drops_from(
  cited_before: [Reading],
  adjustment: Adjustment,
  history: [Event],
  closes: Moment?,
) -> List<Drop> {
  proved require is_accounted_for(adjustment, history, closes)
  proved require every reading in cited_before {
    was_reported(history, adjustment.shipment, reading)
  }

  claim explains(result, cited_before, adjustment, history, closes)

  reasons: Map<read Reading, Reason> =
    Map.of(adjustment.audit.uncited, entry => (entry.reading, entry.reason))
  winners = ranking.winners(history, adjustment.shipment, closes)
  prove every reading, reason in reasons {
    any entry in adjustment.audit.uncited { entry.reading == reading and entry.reason == reason }
  }

  cited_before.filter_map(reading => {
    reason = try reasons.get(reading)
    if reason != :outranked { return Drop { reason, reading } }
    Drop { reason, reading, governing: winners.get(subject_of(reading)) }
  })
}
