import ./events { Finding, Scan, ServiceUse, Weighing }
import ./samples { certified, sent_height, sent_weight, weight, zone }

fn posting(number: PostingNumber, from: Balance, to: Balance) -> Posting {
  Posting { shipment: "S", number, amount: to - from, from, to, cites: [], drops: [] }
}

fn three() -> List<Posting> {
  [posting(1, 100, 130), posting(2, 130, 90), posting(3, 90, 100)]
}

fn reading(id: Name) -> Reading {
  :reading(found) = certified(id, 0, weight("p", 430)) else panic("that's a reading")
  found
}

test "postings may come in any order, and repeats count once" {
  expect sound_chain(three().reversed() + three(), 100) == three()
  expect balance(three()[..2], 100) == 90
}

test "with no postings, the quote is the balance" {
  expect sound_chain([], 100).is_empty()
  expect balance([], 100) == 100
}

test "a number is at fault if it's missing and a higher one isn't" {
  expect sound_chain(three()[1..], 100) fails :broken_ledger(1)
  expect sound_chain([three()[0], three()[2]], 100) fails :broken_ledger(2)
  expect sound_chain(three() + [posting(Int.max_value(), 100, 101)], 100) fails :broken_ledger(4)
}

test "a number is at fault if postings that differ have it" {
  other = each(posting(2, 130, 91), Posting { ..three()[1], cites: [reading("a")] })
  var postings = three() + three()
  postings.insert(each(0..=6), other)
  expect sound_chain(postings, 100) fails :broken_ledger(2)
}

test "a number is at fault if its amounts don't follow on" {
  at = each(0..3)
  sound = three()[at]
  var postings = three()
  postings[at] = each(
    Posting { ..sound, amount: sound.amount + 0.01 },
    Posting { ..sound, amount: -sound.amount },
    Posting { ..sound, to: -sound.to },
    posting(sound.number, sound.from - 0.01, sound.to),
    posting(sound.number, -40_000_000_000_000_000, 40_000_000_000_000_000),
  )
  expect sound_chain(postings, 100) fails hold and hold == Hold.broken_ledger(at + 1)
}

test "the lowest number at fault is given" {
  expect sound_chain([posting(5, 1, 2), posting(2, 131, 90), three()[0]], 100) fails :broken_ledger(
    2
  )
  expect sound_chain([three()[0], three()[2]], 100.01) fails :broken_ledger(1)
}

// A Measurement's private field would be generated as text that no caller can put there, so the
// findings are built from their parts. An impossible one may be a drop's `by`.
test "any posting reads back as it was written, or the next run would miss its readings" (
  name: Name,
  at: Moment,
  weighing: Weighing,
  scan: Scan,
  use: ServiceUse,
  from: Balance,
  to: Balance,
  digits: Int,
  power: i8,
) {
  number = "{digits}e{power}"
  findings: List<Finding> = [
    :weight(weighing),
    :dimensions(scan),
    :service(use),
    zone(name),
    sent_weight("p", number),
    sent_height("p", number),
  ]
  cites = findings.map(finding => Reading { ..reading(name), device: name, at, finding })
  drops = cites.map(cited => Drop { reason: :outranked, reading: cited, governing: cited })
  line = LedgerLine.posting(Posting { ..posting(1, from, to), shipment: name, cites, drops })
  expect json.decode_strict<LedgerLine>(json.encode(line)) == line
}

test "any hold reads back as it was written" (held: Held) {
  expect json.decode_strict<LedgerLine>(json.encode(LedgerLine.held(held))) == :held(held)
}

test "only an outranked drop has `by`, and it always does" {
  written = json.encode(Drop { reason: :outranked, reading: reading("a"), governing: reading("b") })
  expect json.decode_strict<Drop>(written.replace("outranked", "withdrawn")) fails json.Error { .. }
  expect json.decode_strict<Drop>(written.cut_text(`,"by":`).0 + "}") fails json.Error { .. }
}
