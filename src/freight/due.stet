// Works out what's still to be posted, given what a ledger says was billed already.
part lemmas/due

must not panic

import ./adjustment { Adjustment, Hold }
import ./audit { Audit, Reason }
import ./batch {
  Held, Outcome, by_shipment, closes_for, is_accounted_for, rebill_all, were_in_time,
}
import ./events { Event, Reading, in_standard_order, was_reported }
import ./invoice { Invoice }
import ./ledger {
  Drop, LedgerLine, Posting, balance, cents_in, is_chain_of, is_first_fault, sound_chain,
}
import ./missing { has_events_of, lacks, missing_event }
import ./quote { Quote }
import ./ranking { is_best, subject_of }
import ./tariff { Tariffs }

// `warnings` is the shipment's audit, but of the uncited readings it has only those of a pallet
// that isn't in the quote.
pub type Due =
  | post(posting: Posting, billed: Invoice, warnings: Audit)
  | nothing(shipment: Text, warnings: Audit)  // Its balance is its billed total.
  | held(Held)

// What to append to the ledger.
pub fn Due.ledger_line(self) -> LedgerLine? {
  match self {
    :post(posting, _, _) => :posting(posting)
    :nothing(_, _) => none
    :held(held) => :held(held)
  }
}

// Returns what's due for each shipment that a quote or an event names, in order of their names.
pub fn whats_due(
  tariffs: Tariffs,
  quotes: [Quote],
  reported: [Event],
  lines: [LedgerLine],
) -> List<Due> {
  spec outcomes = rebill_all(tariffs, quotes, reported)
  claim result.size == outcomes.size
  claim every i in 0..result.size {
    shipment = outcomes[i].shipment()
    is_due(
      result[i],
      outcomes[i],
      postings_for(shipment, lines),
      reported,
      closes_for(shipment, quotes),
    )
  }

  // No posting bills on a reading that was taken after its quote closed.
  claim every due in result {
    if due is :post(posting, _, _) { were_in_time(posting.cites, posting.shipment, quotes) }
  }

  postings_of = postings_in(lines).group_by(posting => Text(posting.shipment))
  prove every outcome in outcomes {
    identical(postings_of.get(outcome.shipment()) else [], postings_for(outcome.shipment(), lines))
  }

  batch = by_shipment(quotes, in_standard_order(reported))
  batch.shipments.map(shipment => {
    outcome = batch.outcome(tariffs, shipment)
    postings = postings_of.get(shipment) else []
    due_for(outcome, postings, batch.history(shipment), batch.closes(shipment))
  })
}

fn postings_in(lines: [LedgerLine]) -> List<Posting> {
  claim every posting: Posting { result.has(posting) == lines.has(:posting(posting)) }

  lines.filter_map(line => if line is :posting(posting) { posting } else { none })
}

// `postings` and `history` are the shipment's own. The history is in the standard order, as it is
// in `rebill`, so a tie has the same winner here as there.
fn due_for(outcome: Outcome, postings: [Posting], history: [Event], closes: Moment?) -> Due {
  proved require if outcome is :adjustment(found) { is_accounted_for(found, history, closes) }
  claim is_due(result, outcome, postings, history, closes)

  match outcome {
    :held(held) => :held(held)
    :adjustment(adjustment) => {
      next = next_posting(adjustment, postings, history, closes) catch reason {
        return :held(Held { shipment: adjustment.shipment, reason })
      }

      warnings = adjustment.audit.warnings()
      if next is some(posting) {
        :post(posting, adjustment.billed, warnings)
      } else {
        :nothing(adjustment.shipment, warnings)
      }
    }
  }
}

fn next_posting(
  adjustment: Adjustment,
  postings: [Posting],
  history: [Event],
  closes: Moment?,
) -> Posting? fails Hold {
  proved require is_accounted_for(adjustment, history, closes)
  claim if succeeds { is_next(result, adjustment, postings, history, closes) }
  claim if fails hold { is_true_ledger_hold(hold, adjustment, postings, history) }

  chain = sound_chain(postings, adjustment.quoted.total)
  if missing_event(chain, history, adjustment.shipment) is some(id) { fail :missing_event(id) }

  prove every earlier in postings { has_events_of(earlier, history, adjustment.shipment) }
  from = balance(chain, adjustment.quoted.total)
  to = adjustment.billed.total
  if from == to { return none }

  Posting {
    shipment: adjustment.shipment,
    number: chain.size + 1,
    amount: to - from,
    from,
    to,
    cites: adjustment.cited,
    drops: if chain.last() is some(last) {
      drops_from(last.cites, adjustment, history, closes)
    } else {
      []
    },
  }
}

// Returns the readings that were cited before and aren't now, each with the audit's reason.
fn drops_from(
  cited_before: [Reading],
  adjustment: Adjustment,
  history: [Event],
  closes: Moment?,
) -> List<Drop> {
  proved require is_accounted_for(adjustment, history, closes)
  proved require every reading in cited_before {
    was_reported(history, adjustment.shipment, reading)
  }

  claim explains(result, cited_before, adjustment, history, closes)

  reasons: Map<read Reading, Reason> =
    Map.of(adjustment.audit.uncited, entry => (entry.reading, entry.reason))
  winners = ranking.winners(history, adjustment.shipment, closes)
  cited_before.filter_map(reading => {
    reason = try reasons.get(reading)
    if reason != :outranked { return Drop { reason, reading } }
    Drop { reason, reading, governing: winners.get(subject_of(reading)) }
  })
}

spec fn postings_for(shipment: Str, lines: [LedgerLine]) -> [Posting] {
  postings_in(lines).filter(posting => posting.shipment == shipment)
}

// A shipment that's held stays held. Any other is only held for a reason that's true, and only
// gets a posting, or nothing, if its ledger is sound and the events have all that it names.
spec fn is_due(
  due: Due,
  outcome: Outcome,
  postings: [Posting],
  reported: [Event],
  closes: Moment?,
) -> Bool {
  opaque
  match outcome {
    :held(held) => due is :held(same) and same == held
    :adjustment(found) => match due {
      :held(held) => held.shipment == found.shipment
        and is_true_ledger_hold(held.reason, found, postings, reported)
      :nothing(shipment, warnings) => shipment == found.shipment
        and warnings == found.audit.warnings()
        and is_next(none, found, postings, reported, closes)
      :post(posting, billed, warnings) => billed == found.billed
        and warnings == found.audit.warnings()
        and is_next(posting, found, postings, reported, closes)
    }
  }
}

spec fn is_true_ledger_hold(
  hold: Hold,
  found: Adjustment,
  postings: [Posting],
  reported: [Event],
) -> Bool {
  match hold {
    :broken_ledger(number) => is_first_fault(postings, found.quoted.total, number)
    :missing_event(id) => any posting in postings { lacks(reported, found.shipment, posting, id) }
    else => false
  }
}

spec fn is_next(
  next: Posting?,
  found: Adjustment,
  postings: [Posting],
  reported: [Event],
  closes: Moment?,
) -> Bool {
  (every earlier in postings { has_events_of(earlier, reported, found.shipment) })
    and any chain: List<Posting> {
      is_chain_of(chain, postings, found.quoted.total)
        and completes(next, chain, found, reported, closes)
    }
}

// With `next`, if there is one, the chain comes to the adjustment.
spec fn completes(
  next: Posting?,
  chain: List<Posting>,
  found: Adjustment,
  reported: [Event],
  closes: Moment?,
) -> Bool {
  posting = next else return cents_in(chain) == found.net.units
  cited_before = if chain.last() is some(last) { last.cites } else { [] }
  posting.shipment == found.shipment
    and posting.number == chain.size + 1
    and posting.amount != 0
    and cents_in(chain) + posting.amount.units == found.net.units
    and posting.from == balance(chain, found.quoted.total)
    and posting.to == found.billed.total
    and posting.amount.units == posting.to.units - posting.from.units
    and posting.cites == found.cited
    and explains(posting.drops, cited_before, found, reported, closes)
}

// The drops are the readings that were cited before and aren't now, with the audit's reasons.
spec fn explains(
  drops: [Drop],
  before: [Reading],
  found: Adjustment,
  reported: [Event],
  closes: Moment?,
) -> Bool {
  (every reading in before {
    found.cited.has(reading) or any drop in drops { drop.reading == reading }
  })
    and every drop in drops {
      before.has(drop.reading)
        and not found.cited.has(drop.reading)
        and has_its_reason(drop, found, reported, closes)
    }
}

spec fn has_its_reason(drop: Drop, found: Adjustment, reported: [Event], closes: Moment?) -> Bool {
  (any entry in found.audit.uncited {
    entry.reading == drop.reading and entry.reason == drop.reason
  })
    and if drop.governing is some(winner) {
      subject_of(winner) == subject_of(drop.reading)
        and is_best(reported, found.shipment, closes, winner)
    } else {
      true
    }
}

// `after` has the postings of `before` and of a run on it, in any order and however often.
pub proof fn nothing_is_billed_twice_or_left_out(
  tariffs: Tariffs,
  quotes: [Quote],
  reported: [Event],
  before: [LedgerLine],
  after: [LedgerLine],
) {
  spec outcomes = rebill_all(tariffs, quotes, reported)
  spec dues = whats_due(tariffs, quotes, reported, before)
  spec again = whats_due(tariffs, quotes, reported, after)

  require every posting: Posting {
    postings_in(after).has(posting)
      == (postings_in(before).has(posting) or any due in dues { posts(due, posting) })
  }

  claim every i in 0..dues.size {
    if dues[i] is :held(_) {
      again[i] is :held(_)
    } else {
      again[i] is :nothing(_, _)
        and outcomes[i] is :adjustment(found)
        and adds_up(postings_for(found.shipment, after), found)
    }
  }

  prove every i in 0..dues.size {
    if dues[i] is :post(posting, _, _) { posting.shipment == outcomes[i].shipment() }
  }

  prove every i in 0..dues.size {
    is_appended(
      dues[i],
      postings_for(outcomes[i].shipment(), before),
      postings_for(outcomes[i].shipment(), after),
    )
  } by {
    distinct_shipments(outcomes)
  }

  prove every i in 0..dues.size {
    settles(dues[i], again[i], outcomes[i], postings_for(outcomes[i].shipment(), after))
  } by {
    appending_settles(
      outcomes[i],
      reported,
      closes_for(outcomes[i].shipment(), quotes),
      dues[i],
      postings_for(outcomes[i].shipment(), before),
      again[i],
      postings_for(outcomes[i].shipment(), after),
    )
  }
}

spec fn posts(due: Due, posting: Posting) -> Bool { due is :post(own, _, _) and own == posting }

// Counted once each, the postings come to the adjustment.
spec fn adds_up(postings: [Posting], found: Adjustment) -> Bool {
  any chain: List<Posting> {
    is_chain_of(chain, postings, found.quoted.total) and cents_in(chain) == found.net.units
  }
}
