// The postings that earlier runs made, and whether one shipment's are sound.
must not panic

import json { Json }
import ./adjustment { Hold }
import ./audit { Reason }
import ./batch { Held }
import ./events { Reading }
import ./invoice { Total }
import ./units { Dollars, Name }

// A ledger is the JSON output of earlier runs.
pub type LedgerLine = posting(Posting) | held(Held)

pub LedgerLine is Json { tag = :member("type") }

pub data Posting {
  shipment: Name,
  number: PostingNumber,
  amount: Dollars,  // The shipper is charged this, or is credited it if it's negative.
  from: Balance,
  to: Balance,
  cites: List<Reading>,  // all that the shipment's adjustment cited
  drops: List<Drop>,     // what the posting before cited, and this one doesn't
}

pub type PostingNumber = Int where it >= 1

// This is far wider than a Total, so that a wrong balance holds its shipment and doesn't stop the
// run. The difference between two still fits in Dollars.
pub type Balance = Dollars where -40_000_000_000_000_000 <= it <= 40_000_000_000_000_000

pub data Drop { reason: Reason, reading: Reading, governing: Reading? = none }
  where (reason == :outranked) == (governing is not none), "must have `by` just if it's outranked"

pub Drop is Json {
  governing as "by"
  null_is_none = false
}

// Returns one shipment's postings, once each and by number. Each takes up where the last left off.
pub fn sound_chain(postings: [Posting], quoted: Total) -> List<Posting> fails Hold {
  copies_of = postings.group_by(posting => Int(posting.number))
  highest = postings.map(posting => Int(posting.number)).max() else 0
  var chain = List<Posting>()
  for done in 0..highest {
    number = done + 1
    copies = copies_of.get(number) else fail :broken_ledger(number)
    posting = copies[0]
    if copies.any(other => other != posting)
        or posting.amount != posting.to - posting.from
        or posting.from != balance(chain, quoted) {
      fail :broken_ledger(number)
    }

    chain.push(posting)
  }

  chain
}

// What has been invoiced so far.
pub fn balance(chain: [Posting], quoted: Total) -> Balance {
  if chain.last() is some(last) { last.to } else { quoted }
}
