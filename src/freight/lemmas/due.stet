part of due

// `dues` is from a run on the ledger `before`, and `again` from a run once they're appended to it.
pub proof fn every_shipment_settles(
  outcomes: [Outcome],
  quotes: [Quote],
  reported: [Event],
  dues: [Due],
  before: [LedgerLine],
  again: [Due],
  after: [LedgerLine],
) {
  require dues.size == outcomes.size, again.size == outcomes.size
  require every i in 1..outcomes.size { outcomes[i - 1].shipment() < outcomes[i].shipment() }
  require every outcome in outcomes {
    if outcome is :adjustment(found) {
      is_accounted_for(found, reported, closes_for(found.shipment, quotes))
    }
  }

  require every i in 0..outcomes.size {
    is_due_in_run(dues[i], outcomes[i], quotes, reported, before)
      and is_due_in_run(again[i], outcomes[i], quotes, reported, after)
  }

  require has_appended(after, before, dues)

  claim every i in 0..dues.size {
    settles(dues[i], again[i], outcomes[i], postings_for(outcomes[i].shipment(), after))
  }

  prove every posting: Posting {
    postings_in(after).has(posting)
      == (postings_in(before).has(posting) or any due in dues { posts(due, posting) })
  }

  prove every i in 0..dues.size {
    if dues[i] is :post(posting, _, _) { posting.shipment == outcomes[i].shipment() }
  }

  prove every i in 0..dues.size {
    is_appended(
      dues[i],
      postings_for(outcomes[i].shipment(), before),
      postings_for(outcomes[i].shipment(), after),
    )
  } by {
    distinct_shipments(outcomes)
  }

  prove every i in 0..dues.size {
    settles(dues[i], again[i], outcomes[i], postings_for(outcomes[i].shipment(), after))
  } by {
    appending_settles(
      outcomes[i],
      reported,
      closes_for(outcomes[i].shipment(), quotes),
      dues[i],
      postings_for(outcomes[i].shipment(), before),
      again[i],
      postings_for(outcomes[i].shipment(), after),
    )
  }
}

spec fn is_appended(due: Due, before: [Posting], after: [Posting]) -> Bool {
  every posting: Posting {
    after.has(posting) == (before.has(posting) or posts(due, posting))
  }
}

spec fn settles(due: Due, again: Due, outcome: Outcome, after: [Posting]) -> Bool {
  if due is :held(_) { return again is :held(_) }
  again is :nothing(_, _) and outcome is :adjustment(found) and adds_up(after, found)
}

proof fn distinct_shipments(outcomes: [Outcome]) {
  require every i in 1..outcomes.size { outcomes[i - 1].shipment() < outcomes[i].shipment() }
  claim every i in 0..outcomes.size {
    every j in 0..i { outcomes[j].shipment() < outcomes[i].shipment() }
  }

  if outcomes.size > 0 { distinct_shipments(outcomes[..outcomes.size - 1]) }
}

proof fn appending_settles(
  outcome: Outcome,
  reported: [Event],
  closes: Moment?,
  due: Due,
  before: [Posting],
  again: Due,
  after: [Posting],
) {
  require if outcome is :adjustment(found) { is_accounted_for(found, reported, closes) }
  require is_due(due, outcome, before, reported, closes),
    is_due(again, outcome, after, reported, closes)
  require is_appended(due, before, after)
  claim settles(due, again, outcome, after)

  if outcome is :adjustment(found) {
    spec quoted = found.quoted.total
    if due is :held(held) {
      if held.reason is :broken_ledger(_) {
        prove every chain: List<Posting> { not is_chain_of(chain, after, quoted) } by {
          if is_chain_of(chain, after, quoted) {
            ledger.a_chain_has_no_fault(before, quoted, chain)
          }
        }
      }
    } else {
      spec next: Posting? = if due is :post(posting, _, _) { posting } else { none }
      prove if next is some(posting) { has_events_of(posting, reported, found.shipment) }
      prove every chain: List<Posting> {
        if is_chain_of(chain, before, quoted) and completes(next, chain, found, reported, closes) {
          again is :nothing(_, _)
        }
      } by {
        spec longer = if next is some(posting) { chain + [posting] } else { chain }

        // The new posting extends the chain.
        prove is_chain_of(longer, after, quoted)

        // That chain comes to the adjustment.
        prove cents_in(longer) == found.net.units
        nothing_follows(found, reported, closes, after, longer, again)
      }
    }
  }
}

proof fn nothing_follows(
  found: Adjustment,
  reported: [Event],
  closes: Moment?,
  postings: [Posting],
  chain: [Posting],
  due: Due,
) {
  spec quoted = found.quoted.total

  require is_chain_of(chain, postings, quoted), cents_in(chain) == found.net.units
  require every posting in postings { has_events_of(posting, reported, found.shipment) }
  require is_due(due, :adjustment(found), postings, reported, closes)

  claim due is :nothing(_, _)

  ledger.a_chain_has_no_fault(postings, quoted, chain)
  prove every other: List<Posting> {
    if is_chain_of(other, postings, quoted) { cents_in(other) == found.net.units }
  } by {
    ledger.has_one_chain(postings, quoted, chain, other)
  }
}

// What's worked out from each shipment's own events is what's due on the whole stream.
proof fn all_are_due(
  dues: [Due],
  outcomes: [Outcome],
  batch: Batch,
  quotes: [Quote],
  reported: [Event],
  lines: [LedgerLine],
) {
  require dues.size == outcomes.size
  require every i in 0..dues.size {
    shipment = outcomes[i].shipment()
    history = batch.history(shipment)
    agree_about(history, reported, shipment)
      and is_due(
        dues[i],
        outcomes[i],
        postings_for(shipment, lines),
        history,
        closes_for(shipment, quotes),
      )
  }

  claim every i in 0..dues.size {
    is_due_in_run(dues[i], outcomes[i], quotes, reported, lines)
  } by {
    spec shipment = outcomes[i].shipment()
    is_due_on_both(
      dues[i],
      outcomes[i],
      postings_for(shipment, lines),
      batch.history(shipment),
      reported,
      closes_for(shipment, quotes),
    )
  }
}

// What's due depends only on the shipment's own events.
proof fn is_due_on_both(
  due: Due,
  outcome: Outcome,
  postings: [Posting],
  a: [Event],
  b: [Event],
  closes: Moment?,
) {
  spec shipment = outcome.shipment()

  require agree_about(a, b, shipment), is_due(due, outcome, postings, a, closes)

  claim is_due(due, outcome, postings, b, closes)

  prove every reading: Reading {
    was_reported(a, shipment, reading) == was_reported(b, shipment, reading)
      and is_withdrawn(a, shipment, reading) == is_withdrawn(b, shipment, reading)
  }

  prove every reading: Reading {
    is_best(a, shipment, closes, reading) == is_best(b, shipment, closes, reading)
  }
}
