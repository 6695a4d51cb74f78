// The warnings in a statement of what's due.
import server/scenarios { CommandResult }
import ./daily_runs { expect_nothing_due, nothing_due, run_with }
import ./demo { with_demo, with_s2_closing_at_noon }
import ./event_lines { certified, scale, weight, withdrawal, withdrawal_for }
import ./statement_parts { lines_of, without_invoice }

test "a warning comes last under its posting, and is printed for as long as it's true"
    with scenarios {
  with_demo(() => {
    events = scale() + withdrawal_for("scale7", "c")
    warning = "  c was withdrawn for scale7, which hasn't reported it"
    (first, ledger) = run_with("", events)
    expect without_invoice("billed", lines_of(first.stdout)) == [
      "S2: posting 1, charge $41.00, from $246.00 to $287.00",
      "  cites c, P1 weighs 700 lb (certified scale-7, 2027-01-05T08:00:00.000Z)",
      warning,
      "total: 1 to post, charges $41.00, credits $0.00, 0 held",
    ]
    expect ledger == run_with("", scale()).1

    expect run_with(ledger, events)
      == (CommandResult { stdout: "S2: nothing to post\n{warning}\n" + nothing_due }, "")
    expect_nothing_due(ledger, scale())
  })
}

test "with a ledger, a stray pallet and a reused id are shown, and a good reading isn't"
    with scenarios {
  with_demo(() => {
    stray = certified("x", "08:00", weight("900", pallet: "p1"))
    expect run_with("", stray).0.stdout.lines() == [
      "S2: nothing to post",
      "  no such pallet in the quote: x, p1 weighs 900 lb (certified scale-7, 2027-01-05T08:00:00.000Z)",
      nothing_due.trim(),
    ]
    expect_nothing_due("", certified("k", "13:00", weight("605.00")))

    events = scale() + withdrawal("c") + certified("c", "09:00", weight("650"))
    printed = run_with(run_with("", scale()).1, events).0.stdout
    expect without_invoice("billed", lines_of(printed)) == [
      "S2: posting 2, credit $41.00, from $287.00 to $246.00",
      "  drops c, P1 weighs 700 lb (certified scale-7, 2027-01-05T08:00:00.000Z): withdrawn",
      "  different readings have the id c",
      "total: 1 to post, charges $0.00, credits $41.00, 0 held",
    ]
  })
}

test "a stray pallet is no warning if it's late or withdrawn, or if S2 is held" with scenarios {
  with_s2_closing_at_noon(() => {
    stray = certified("x", "08:00", weight("900", pallet: "p1"))
    expect_nothing_due("", certified("x", "13:00", weight("900", pallet: "p1")))
    expect_nothing_due("", stray + withdrawal("x"))
    expect run_with("", stray + certified("z", "08:00", weight("0"))).0.stdout.lines() == [
      "S2: HELD, because reading z is impossible",
      "total: 0 to post, charges $0.00, credits $0.00, 1 held",
    ]
  })
}

test "a withdrawal of nothing is a warning" with scenarios {
  with_s2_closing_at_noon(() => {
    expect run_with("", withdrawal("y")).0.stdout.lines()
      == ["S2: nothing to post", "  y was withdrawn, but hasn't been reported", nothing_due.trim()]
  })
}
