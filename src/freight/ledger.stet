// The postings that earlier runs made, and whether one shipment's are sound.
must not panic

import json { Json }
import ./adjustment { Hold }
import ./audit { Reason }
import ./batch { Held }
import ./events { Reading }
import ./invoice { Total }
import ./units { Dollars, Name }

// A ledger is the JSON output of earlier runs.
pub type LedgerLine = posting(Posting) | held(Held)

pub LedgerLine is Json { tag = :member("type") }

pub data Posting {
  shipment: Name,
  number: PostingNumber,
  amount: Difference,  // The shipper is charged this, or is credited it if it's negative.
  from: Balance,
  to: Balance,
  cites: List<Reading>,  // all that the shipment's adjustment cited
  drops: List<Drop>,     // what the posting before cited, and this one doesn't
}

pub type PostingNumber = Int where it >= 1

// These are far wider than a Total, so that a wrong number holds its shipment and doesn't stop the
// run. The limits only keep a subtraction within 64 bits.
pub type Balance = Dollars where -40_000_000_000_000_000 <= it <= 40_000_000_000_000_000
pub type Difference = Dollars where -80_000_000_000_000_000 <= it <= 80_000_000_000_000_000

// Despite its name, `governing` is the winner of an outranked reading's subject, and needn't
// govern. It may be a late certified reading, which outranks an uncertified one but is never billed
// on.
pub data Drop { reason: Reason, reading: Reading, governing: Reading? = none }
  where (reason == :outranked) == (governing is not none), "must have `by` just if it's outranked"

pub Drop is Json {
  governing as "by"
  null_is_none = false
}

// Returns one shipment's postings, once each and by number. Each takes up where the last left off.
pub fn sound_chain(postings: [Posting], quoted: Total) -> List<Posting> fails Hold {
  claim if fails hold {
    hold is :broken_ledger(number) and is_first_fault(postings, quoted, number)
  }

  claim if succeeds {
    every number: Int { not is_at_fault(postings, quoted, number) }
  }

  claim if succeeds { is_chain_of(result, postings, quoted) }

  claim if succeeds {
    quoted.units + cents_in(result) == balance(result, quoted).units
  }

  copies_of = postings.group_by(posting => Int(posting.number))
  highest = postings.map(posting => Int(posting.number)).max() else 0
  var chain = List<Posting>()
  for done in 0..highest {
    invariant chain.size == done and is_chain(chain, quoted)
    invariant every posting in chain { postings.has(posting) }
    invariant every posting in postings {
      posting.number > done or chain[posting.number - 1] == posting
    }

    invariant quoted.units + cents_in(chain) == balance(chain, quoted).units

    number = done + 1
    copies = copies_of.get(number) else fail :broken_ledger(number)
    posting = copies[0]
    if copies.any(other => other != posting)
        or posting.amount != posting.to - posting.from
        or posting.from != balance(chain, quoted) {
      fail :broken_ledger(number)
    }

    chain.push(posting)
  }

  chain
}

// What has been invoiced so far.
pub fn balance(chain: [Posting], quoted: Total) -> Balance {
  if chain.last() is some(last) { last.to } else { quoted }
}

pub spec fn cents_in(postings: [Posting]) -> Int { postings.sum(posting => posting.amount.units) }

// The chain has each of the postings once, whatever their order and however often they're repeated.
pub spec fn is_chain_of(chain: [Posting], postings: [Posting], quoted: Total) -> Bool {
  is_chain(chain, quoted)
    and (every posting in chain { postings.has(posting) })
    and (every posting in postings { chain.has(posting) })
}

spec fn is_chain(chain: [Posting], quoted: Total) -> Bool {
  every i in 0..chain.size {
    chain[i].number == i + 1
      and chain[i].amount.units == chain[i].to.units - chain[i].from.units
      and chain[i].from.units == if i == 0 { quoted.units } else { chain[i - 1].to.units }
  }
}

pub spec fn is_at_fault(postings: [Posting], quoted: Total, number: Int) -> Bool {
  is_missing = number >= 1
    and (every posting in postings { posting.number != number })
    and (any posting in postings { posting.number > number })
  is_missing or any posting in postings {
    posting.number == number
      and ((any other in postings { other.number == number and other != posting })
        or posting.amount.units != posting.to.units - posting.from.units
        or (number == 1 and posting.from != quoted)
        or any before in postings { before.number == number - 1 and before.to != posting.from })
  }
}

pub spec fn is_first_fault(postings: [Posting], quoted: Total, number: Int) -> Bool {
  is_at_fault(postings, quoted, number)
    and every lower: Int { lower >= number or not is_at_fault(postings, quoted, lower) }
}

// So a ledger is sound just if its postings make a chain.
pub proof fn a_chain_has_no_fault(postings: [Posting], quoted: Total, chain: [Posting]) {
  require is_chain_of(chain, postings, quoted)
  claim every number: Int { not is_at_fault(postings, quoted, number) }

  prove every posting in postings {
    1 <= posting.number <= chain.size and chain[posting.number - 1] == posting
  }
}

pub proof fn has_one_chain(postings: [Posting], quoted: Total, a: [Posting], b: [Posting]) {
  require is_chain_of(a, postings, quoted), is_chain_of(b, postings, quoted)
  claim a == b
}
