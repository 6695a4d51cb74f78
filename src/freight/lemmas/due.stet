part of due

pub proof fn every_shipment_settles(
  tariffs: Tariffs,
  quotes: [Quote],
  reported: [Event],
  before: [LedgerLine],
  after: [LedgerLine],
) {
  spec outcomes = rebill_all(tariffs, quotes, reported)
  spec dues = whats_due(tariffs, quotes, reported, before)
  spec again = whats_due(tariffs, quotes, reported, after)

  require has_appended(after, before, dues)

  claim every i in 0..dues.size {
    settles(dues[i], again[i], outcomes[i], postings_for(outcomes[i].shipment(), after))
  }

  prove every i in 0..dues.size {
    if dues[i] is :post(posting, _, _) { posting.shipment == outcomes[i].shipment() }
  }

  prove every i in 0..dues.size {
    is_appended(
      dues[i],
      postings_for(outcomes[i].shipment(), before),
      postings_for(outcomes[i].shipment(), after),
    )
  } by {
    distinct_shipments(outcomes)
  }

  prove every i in 0..dues.size {
    settles(dues[i], again[i], outcomes[i], postings_for(outcomes[i].shipment(), after))
  } by {
    appending_settles(
      outcomes[i],
      reported,
      closes_for(outcomes[i].shipment(), quotes),
      dues[i],
      postings_for(outcomes[i].shipment(), before),
      again[i],
      postings_for(outcomes[i].shipment(), after),
    )
  }
}

spec fn is_appended(due: Due, before: [Posting], after: [Posting]) -> Bool {
  every posting: Posting {
    after.has(posting) == (before.has(posting) or posts(due, posting))
  }
}

spec fn settles(due: Due, again: Due, outcome: Outcome, after: [Posting]) -> Bool {
  if due is :held(_) { return again is :held(_) }
  again is :nothing(_, _) and outcome is :adjustment(found) and adds_up(after, found)
}

proof fn distinct_shipments(outcomes: [Outcome]) {
  require every i in 1..outcomes.size { outcomes[i - 1].shipment() < outcomes[i].shipment() }
  claim every i in 0..outcomes.size {
    every j in 0..i { outcomes[j].shipment() < outcomes[i].shipment() }
  }

  if outcomes.size > 0 { distinct_shipments(outcomes[..outcomes.size - 1]) }
}

proof fn appending_settles(
  outcome: Outcome,
  reported: [Event],
  closes: Moment?,
  due: Due,
  before: [Posting],
  again: Due,
  after: [Posting],
) {
  require if outcome is :adjustment(found) { is_accounted_for(found, reported, closes) }
  require is_due(due, outcome, before, reported, closes),
    is_due(again, outcome, after, reported, closes)
  require is_appended(due, before, after)
  claim settles(due, again, outcome, after)

  if outcome is :adjustment(found) {
    spec quoted = found.quoted.total
    if due is :held(held) {
      if held.reason is :broken_ledger(_) {
        prove every chain: List<Posting> { not is_chain_of(chain, after, quoted) } by {
          if is_chain_of(chain, after, quoted) {
            ledger.a_chain_has_no_fault(before, quoted, chain)
          }
        }
      }
    } else {
      spec next: Posting? = if due is :post(posting, _, _) { posting } else { none }
      prove if next is some(posting) { has_events_of(posting, reported, found.shipment) }
      prove every chain: List<Posting> {
        if is_chain_of(chain, before, quoted) and completes(next, chain, found, reported, closes) {
          again is :nothing(_, _)
        }
      } by {
        spec longer = if next is some(posting) { chain + [posting] } else { chain }

        // The new posting extends the chain.
        prove is_chain_of(longer, after, quoted)

        // That chain comes to the adjustment.
        prove cents_in(longer) == found.net.units
        nothing_follows(found, reported, closes, after, longer, again)
      }
    }
  }
}

proof fn nothing_follows(
  found: Adjustment,
  reported: [Event],
  closes: Moment?,
  postings: [Posting],
  chain: [Posting],
  due: Due,
) {
  spec quoted = found.quoted.total

  require is_chain_of(chain, postings, quoted), cents_in(chain) == found.net.units
  require every posting in postings { has_events_of(posting, reported, found.shipment) }
  require is_due(due, :adjustment(found), postings, reported, closes)

  claim due is :nothing(_, _)

  ledger.a_chain_has_no_fault(postings, quoted, chain)
  prove every other: List<Posting> {
    if is_chain_of(other, postings, quoted) { cents_in(other) == found.net.units }
  } by {
    ledger.has_one_chain(postings, quoted, chain, other)
  }
}
