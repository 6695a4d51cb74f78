import ./samples {
  certified, sample_quote, sample_tariffs, service, uncertified, weight, withdrawal, withdrawal_for,
  zone,
}

// Runs with the ledger, appends the output to it, and sums that up.
fn run(
  edit lines: List<LedgerLine>,
  reported: [Event],
  tariffs: Tariffs = sample_tariffs(),
  quote: Quote = sample_quote(),
) -> Text {
  dues = whats_due(tariffs, [quote], reported, lines)
  lines += dues.filter_map(due => due.ledger_line())
  dues.map(summary).join("; ")
}

fn summary(due: Due) -> Text {
  match due {
    :post(posting, _, _) => {
      cites = posting.cites.map(reading => ", cites {reading.id}").join("")
      drops = posting.drops.map(drop => {
        ", drops {drop.reading.id} {drop.reason}{drop.governing.map(r => " by {r.id}") else ""}"
      })

      "{posting.number}: {posting.amount} to {posting.to}{cites}{drops.join("")}"
    }
    :nothing(_, _) => "nothing"
    :held(held) => "{held.reason}"
  }
}

fn heavy() -> Event { uncertified("f", 1, weight("p", 430)) }

fn after_heavy() -> List<LedgerLine> {
  var lines = List<LedgerLine>()
  expect run(edit lines, [heavy()]) == "1: 13.20 to 356.20, cites f"
  lines
}

test "only the difference from the last posting is posted" {
  var lines = after_heavy()
  expect run(edit lines, [heavy()]) == "nothing"
  expect run(edit lines, [heavy(), certified("l", 2, service("liftgate", true))])
    == "2: 36.50 to 392.70, cites f, cites l"
}

test "a drop is outranked by the reading that governs, and not by any that's better" {
  var lines = after_heavy()
  reported = [heavy(), certified("a", 2, weight("p", 450)), certified("b", 3, weight("p", 401))]
  expect run(edit lines, reported + [certified("c", 4, weight("q", 300))])
    == "2: -13.20 to 343.00, drops f outranked by b"
}

test "a drop may have any of the audit's reasons" {
  var lenient = sample_tariffs()
  lenient["t"].tolerance.pounds = 30
  var lines = after_heavy()
  expect run(edit lines, [heavy()], tariffs: lenient)
    == "2: -13.20 to 343.00, drops f agrees_with_quote"

  var renamed = sample_quote()
  pallets = renamed.declared.pallets
  renamed.declared.pallets = Map.of_pairs([("r", pallets["p"]), ("q", pallets["q"])])
  lines = after_heavy()
  expect run(edit lines, [heavy()], quote: renamed) == "2: -13.20 to 343.00, drops f unknown_pallet"
}

test "a reading is dropped even if another with its id is cited" {
  var lines = after_heavy()
  expect run(edit lines, [heavy(), certified("f", 1, weight("p", 450))])
    == "2: 8.80 to 365.00, cites f, drops f outranked by f"
}

test "every reading that any posting names has to be there" {
  reported = [heavy(), certified("k", 2, weight("p", 401)), certified("z", 3, zone("far"))]
  var lines = after_heavy()
  expect run(edit lines, reported[..2]) == "2: -13.20 to 343.00, drops f outranked by k"
  expect run(edit lines, reported) == "3: 77.00 to 420.00, cites z"

  (at, id) = each((0, "f"), (1, "k"), (2, "z"))
  expect run(edit lines, reported.filter(event => event != reported[at]))
    == "missing_event(\"{id}\")"
  expect run(edit lines, reported) == "nothing"
}

test "any withdrawal that takes a dropped reading will do, and no other" {
  var lines = after_heavy()
  expect run(edit lines, [heavy(), withdrawal("f")]) == "2: -13.20 to 343.00, drops f withdrawn"
  expect run(edit lines, [heavy(), withdrawal_for("forklift", "f")]) == "nothing"
  expect run(edit lines, [heavy(), withdrawal_for("dock", "f")]) == `missing_event("f")`
  expect run(edit lines, [heavy(), certified("k", 2, weight("p", 401))]) == `missing_event("f")`
  expect run(edit lines, [withdrawal("f")]) == `missing_event("f")`
}

test "a shipment's postings are passed over only if nothing names it" {
  var lines = after_heavy()
  expect run(edit lines, [], quote: sample_quote("T")) == "nothing"
  expect run(edit lines, [heavy()], quote: sample_quote("T")) == "no_quote; nothing"
}

fn closing(minute: Int) -> Quote { Quote { ..sample_quote(), closes: samples.at(minute) } }

test "adding, moving or removing the closing time posts the difference" {
  reported = [heavy(), uncertified("k", 3, weight("p", 450))]
  var lines = List<LedgerLine>()
  expect run(edit lines, reported) == "1: 22.00 to 365.00, cites k"
  expect run(edit lines, reported, quote: closing(3)) == "nothing"
  expect run(edit lines, reported, quote: closing(2)) == "2: -8.80 to 356.20, cites f, drops k late"
  expect run(edit lines, reported, quote: closing(0)) == "3: -13.20 to 343.00, drops f late"
  expect run(edit lines, reported, quote: closing(1)) == "4: 13.20 to 356.20, cites f"
  expect run(edit lines, reported) == "5: 8.80 to 365.00, cites k, drops f outranked by k"
}

test "closing a quote before its certified reading doesn't bring an uncertified one back" {
  reported = [heavy(), certified("k", 3, weight("p", 450))]
  var lines = List<LedgerLine>()
  expect run(edit lines, reported) == "1: 22.00 to 365.00, cites k"
  expect run(edit lines, reported, quote: closing(2)) == "2: -22.00 to 343.00, drops k late"
  expect run(edit lines, reported + [withdrawal("k")], quote: closing(2))
    == "3: 13.20 to 356.20, cites f"
}

test "if the certified readings are all late, a drop is outranked by the best in the usual order" {
  var lines = after_heavy()
  reported = [
    certified("a", 2, weight("p", 401)),  // earlier
    certified("b", 3, weight("p", 450)),  // reports more
    certified("d", 3, weight("p", 420)),  // ties, and has a later id
    certified("c", 3, weight("p", 420)),
    certified("w", 4, weight("p", 401)),
    withdrawal("w"),
    uncertified("x", 5, weight("p", 401)),
    certified("y", 5, weight("q", 300)),
    heavy(),
  ]
  expect run(edit lines, reported, quote: closing(1))
    == "2: -13.20 to 343.00, drops f outranked by c"
}

test "a drop isn't outranked by a late reading if one that was in time governs" {
  var lines = after_heavy()
  reported = [heavy(), certified("a", 2, weight("p", 401)), certified("b", 3, weight("p", 450))]
  expect run(edit lines, reported, quote: closing(2))
    == "2: -13.20 to 343.00, drops f outranked by a"
}

test "a reading that was dropped as late has to be there, and may be withdrawn" {
  var lines = after_heavy()
  expect run(edit lines, [heavy()], quote: closing(0)) == "2: -13.20 to 343.00, drops f late"
  expect run(edit lines, [], quote: closing(0)) == `missing_event("f")`
  expect run(edit lines, [heavy(), withdrawal("f")], quote: closing(0)) == "nothing"
}

test "a reading that was dropped as withdrawn still needs its withdrawal once it's late" {
  var lines = after_heavy()
  reported = [heavy(), withdrawal("f")]
  expect run(edit lines, reported) == "2: -13.20 to 343.00, drops f withdrawn"
  expect run(edit lines, reported, quote: closing(0)) == "nothing"
  expect run(edit lines, [heavy()], quote: closing(0)) == `missing_event("f")`
}
