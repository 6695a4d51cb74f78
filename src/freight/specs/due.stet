part of due

pub spec fn postings_for(shipment: Str, lines: [LedgerLine]) -> [Posting] {
  postings_in(lines).filter(posting => posting.shipment == shipment)
}

// `is_due`, with the shipment's own postings and closing time picked out of the run's inputs.
spec fn is_due_in_run(
  due: Due,
  outcome: Outcome,
  quotes: [Quote],
  reported: [Event],
  lines: [LedgerLine],
) -> Bool {
  shipment = outcome.shipment()
  is_due(due, outcome, postings_for(shipment, lines), reported, closes_for(shipment, quotes))
}

// A shipment that's held stays held. Any other is only held for a reason that's true, and only
// gets a posting, or nothing, if its ledger is sound and the events have all that it names.
spec fn is_due(
  due: Due,
  outcome: Outcome,
  postings: [Posting],
  reported: [Event],
  closes: Moment?,
) -> Bool {
  opaque
  match outcome {
    :held(held) => due is :held(same) and same == held
    :adjustment(found) => match due {
      :held(held) => held.shipment == found.shipment
        and is_true_ledger_hold(held.reason, found, postings, reported)
      :nothing(shipment, warnings) => shipment == found.shipment
        and warnings == found.audit.warnings()
        and is_next(none, found, postings, reported, closes)
      :post(posting, billed, warnings) => billed == found.billed
        and warnings == found.audit.warnings()
        and is_next(posting, found, postings, reported, closes)
    }
  }
}

spec fn is_true_ledger_hold(
  hold: Hold,
  found: Adjustment,
  postings: [Posting],
  reported: [Event],
) -> Bool {
  match hold {
    :broken_ledger(number) => is_first_fault(postings, found.quoted.total, number)
    :missing_event(id) => any posting in postings { lacks(reported, found.shipment, posting, id) }
    else => false
  }
}

spec fn is_next(
  next: Posting?,
  found: Adjustment,
  postings: [Posting],
  reported: [Event],
  closes: Moment?,
) -> Bool {
  (every earlier in postings { has_events_of(earlier, reported, found.shipment) })
    and any chain: List<Posting> {
      is_chain_of(chain, postings, found.quoted.total)
        and completes(next, chain, found, reported, closes)
    }
}

// With `next`, if there is one, the chain comes to the adjustment.
spec fn completes(
  next: Posting?,
  chain: List<Posting>,
  found: Adjustment,
  reported: [Event],
  closes: Moment?,
) -> Bool {
  posting = next else return cents_in(chain) == found.net.units
  cited_before = if chain.last() is some(last) { last.cites } else { [] }
  posting.shipment == found.shipment
    and posting.number == chain.size + 1
    and posting.amount != 0
    and cents_in(chain) + posting.amount.units == found.net.units
    and posting.from == balance(chain, found.quoted.total)
    and posting.to == found.billed.total
    and posting.amount.units == posting.to.units - posting.from.units
    and posting.cites == found.cited
    and explains(posting.drops, cited_before, found, reported, closes)
}

// The drops are the readings that were cited before and aren't now, with the audit's reasons.
spec fn explains(
  drops: [Drop],
  before: [Reading],
  found: Adjustment,
  reported: [Event],
  closes: Moment?,
) -> Bool {
  (every reading in before {
    found.cited.has(reading) or any drop in drops { drop.reading == reading }
  })
    and every drop in drops {
      before.has(drop.reading)
        and not found.cited.has(drop.reading)
        and has_its_reason(drop, found, reported, closes)
    }
}

spec fn has_its_reason(drop: Drop, found: Adjustment, reported: [Event], closes: Moment?) -> Bool {
  (any entry in found.audit.uncited {
    entry.reading == drop.reading and entry.reason == drop.reason
  })
    and if drop.governing is some(winner) {
      subject_of(winner) == subject_of(drop.reading)
        and is_best(reported, found.shipment, closes, winner)
    } else {
      true
    }
}

// `after` has the postings of `before` and of `dues`, in any order and however often.
pub spec fn has_appended(after: [LedgerLine], before: [LedgerLine], dues: [Due]) -> Bool {
  every posting: Posting {
    after.has(:posting(posting))
      == (before.has(:posting(posting)) or any due in dues { posts(due, posting) })
  }
}

spec fn posts(due: Due, posting: Posting) -> Bool { due is :post(own, _, _) and own == posting }

// Counted once each, the postings come to the adjustment.
pub spec fn adds_up(postings: [Posting], found: Adjustment) -> Bool {
  any chain: List<Posting> {
    is_chain_of(chain, postings, found.quoted.total) and cents_in(chain) == found.net.units
  }
}
