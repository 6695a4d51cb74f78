// What's posted against a ledger, and what the ledger holds up.
import json
import server/scenarios { run_command, write_file }
import ./daily_runs { after_forklift, expect_nothing_due, expect_s2_held, post, run_with }
import ./demo { all_but, demo_events, demo_quotes, only, refused, with_demo }
import ./event_lines {
  certified, cited_form, driver_liftgate, forklift, scale, uncertified, weight, withdrawal, zone,
}
import ./statement_parts { headlines, without_invoice }

test "the demo is posted once, however its ledger is ordered or archived" with scenarios {
  with_demo(() => {
    var ledger = ""
    expect post(edit ledger, demo_events) == [
      "S1: posting 1, charge $32.53, from $567.00 to $599.53",
      "  billed: regional, 885 lb billed as 1000 lb, P1 class 92.5, P2 class 125",
      "          linehaul $433.60 + fuel $108.40 + liftgate $57.53",
      "  cites d1, P2 measures 40 x 48 x 42 in (certified scanner-1, 2027-01-05T08:12:00.000Z)",
      "  cites s1, liftgate provided (uncertified driver-31, 2027-01-05T16:45:00.000Z)",
      "  cites w1, P1 weighs 585 lb (certified scale-7, 2027-01-05T08:10:00.000Z)",
      "S3: posting 1, credit $46.80, from $475.00 to $428.20",
      "  billed: local, 1320 lb in the bracket from 1000 lb, P1 class 70",
      "          linehaul $274.56 + fuel $68.64 + residential $85.00",
      "  cites w5, P1 weighs 1320 lb (certified scale-7, 2027-01-05T08:25:00.000Z)",
      "total: 2 to post, charges $32.53, credits $46.80, 0 held",
    ]

    cited = run_command("--json tariffs quotes events").stdout
      .lines()
      .map(line => json.parse(line).at("cited").json())
    expect ledger.lines() == [
      `{"type":"posting","shipment":"S1","number":1,"amount":32.53,"from":567.00,"to":599.53,`
        + "\"cites\":{cited[0]},\"drops\":[]}",
      `{"type":"posting","shipment":"S3","number":1,"amount":-46.80,"from":475.00,"to":428.20,`
        + "\"cites\":{cited[2]},\"drops\":[]}",
    ]

    expect_nothing_due((ledger + " \n" + ledger).lines().reversed().join("\r\n"), demo_events)
    write_file("quotes", all_but("S3", demo_quotes))
    expect_nothing_due(ledger, all_but("S3", demo_events))
  })
}

test "each day posts the difference from the day before, and says why" with scenarios {
  with_demo(() => {
    var ledger = after_forklift()
    expect post(edit ledger, forklift() + scale())[0]
      == "S2: posting 2, credit $20.50, from $307.50 to $287.00"
    expect ledger.lines()[1]
      == `{"type":"posting","shipment":"S2","number":2,"amount":-20.50,"from":307.50,"to":287.00,`
        + `"cites":[C],"drops":[{"reason":"outranked","reading":F,"by":C}]}`
          .replace("C", cited_form(scale()))
          .replace("F", cited_form(forklift()))

    events = forklift() + scale() + certified("k", "10:00", weight("605.00"), device: "scale-9")
    expect post(edit ledger, events) == [
      "S2: posting 3, credit $41.00, from $287.00 to $246.00",
      "  billed: local, 600 lb in the bracket from 500 lb, P1 class 92.5",
      "          linehaul $196.80 + fuel $49.20",
      "  drops c, P1 weighs 700 lb (certified scale-7, 2027-01-05T08:00:00.000Z): outranked by "
        + "k, P1 weighs 605 lb (certified scale-9, 2027-01-05T10:00:00.000Z)",
      "total: 1 to post, charges $0.00, credits $41.00, 0 held",
    ]
    expect_nothing_due("", events)
  })
}

test "a reading that changes only the citations waits for the next posting" with scenarios {
  with_demo(() => {
    var ledger = after_forklift()
    events = forklift() + certified("m", "10:00", weight("750"))
    expect_nothing_due(ledger, events)

    expect without_invoice("billed", post(edit ledger, events + driver_liftgate("16:00"))) == [
      "S2: posting 2, charge $48.75, from $307.50 to $356.25",
      "  cites m, P1 weighs 750 lb (certified scale-7, 2027-01-05T10:00:00.000Z)",
      "  cites s, liftgate provided (uncertified driver-31, 2027-01-05T16:00:00.000Z)",
      "  drops f, P1 weighs 750 lb (uncertified forklift-2, 2027-01-05T09:00:00.000Z): "
        + "outranked by m, P1 weighs 750 lb (certified scale-7, 2027-01-05T10:00:00.000Z)",
      "total: 1 to post, charges $48.75, credits $0.00, 0 held",
    ]
  })
}

test "a reading that was rounded, or has microseconds, is found again" with scenarios {
  with_demo(() => {
    var ledger = ""
    expect post(
      edit ledger,
      forklift().replace("750.00", "750.125").replace(":00Z", ":00.123456Z"),
    )[0] == "S2: posting 1, charge $61.55, from $246.00 to $307.55"
  })
}

test "a run that lacks a posted reading, or its withdrawal, undoes nothing" with scenarios {
  with_demo(() => {
    missing = `{"missing_event":"f"}`
    var ledger = after_forklift()
    expect expect_s2_held(ledger, "", missing)[0]
      == "S2: HELD, because its ledger names reading f, and the events lack it or its withdrawal"
    _ = expect_s2_held(ledger, forklift().replace("750", "760"), missing)

    expect without_invoice("billed", post(edit ledger, forklift() + withdrawal("f"))) == [
      "S2: posting 2, credit $61.50, from $307.50 to $246.00",
      "  drops f, P1 weighs 750 lb (uncertified forklift-2, 2027-01-05T09:00:00.000Z): withdrawn",
      "total: 1 to post, charges $0.00, credits $61.50, 0 held",
    ]
    expect ledger.ends_with(
      `"cites":[],"drops":[{"reason":"withdrawn","reading":` + cited_form(forklift()) + "}]}\n"
    )
    _ = expect_s2_held(ledger, forklift(), missing)
  })
}

test "a hold doesn't reverse a posting, and its line in the ledger is passed over" with scenarios {
  with_demo(() => {
    ledger = after_forklift()
    events = forklift() + certified("z", "14:00", weight("0"))
    expect expect_s2_held(ledger, events, `{"impossible_reading":"z"}`) == [
      "S2: HELD, because reading z is impossible",
      "total: 0 to post, charges $0.00, credits $0.00, 1 held",
    ]
    expect_nothing_due(ledger + run_with(ledger, events).1, events + withdrawal("z"))
  })
}

type Damage = gap | clash | wrong_amount | repriced

test "a broken ledger holds only its own shipment" with scenarios {
  with_demo(() => {
    var ledger = after_forklift()
    events = forklift() + scale() + certified("k", "10:00", weight("605.00"), device: "scale-9")
    _ = post(edit ledger, forklift() + scale())
    _ = post(edit ledger, events)
    second = ledger.lines()[1] + "\n"
    (damaged, number) = match each(Damage.all) {
      :gap => (ledger.replace(second, ""), 2)
      :clash => (ledger + second.cut_text(`"drops"`).0 + "\"drops\":[]}\n", 2)
      :wrong_amount => (ledger.replace("61.50", "61.49"), 1)
      :repriced => {
        s2 = only("S2", demo_quotes)
        cheaper = s2.replace(`_percent":20`, `_percent":25`).replace(`,"total":246`, "")
        write_file("quotes", demo_quotes.replace(s2, cheaper))
        (ledger, 1)
      }
    }

    lines =
      expect_s2_held(damaged, events + only("S3", demo_events), "\{\"broken_ledger\":{number}}")
    expect headlines(lines) == [
      "S2: HELD, because its ledger is broken at posting {number}",
      "S3: posting 1, credit $46.80, from $475.00 to $428.20",
      "total: 1 to post, charges $0.00, credits $46.80, 1 held",
    ]
  })
}

test "when several holds are true, they're given in a fixed order" with scenarios {
  with_demo(() => {
    first = run_with("", scale()).1
    renumbered = first.replace(`"number":1`, `"number":2`)
    unclear = certified("u", "07:00", weight("600"))
      + uncertified("u", "09:00", weight("600"))
      + withdrawal("u")
    empty = certified("z", "08:00", weight("0"))
    mars = certified("m", "08:00", zone("mars"))

    write_file("quotes", demo_quotes.replace(`"total":246`, `"total":245`))
    mismatch = `{"quote_mismatch":{"quoted":245.00,"by_tariff":246.00}}`
    _ = expect_s2_held(renumbered, unclear + empty + mars, mismatch)

    write_file("quotes", demo_quotes)
    _ = expect_s2_held(renumbered, unclear + empty + mars, `{"unclear_withdrawal":"u"}`)
    _ = expect_s2_held(renumbered, empty + mars, `{"impossible_reading":"z"}`)
    _ = expect_s2_held(renumbered, mars, `{"unknown_zone":"mars"}`)
    _ = expect_s2_held(renumbered, "", `{"broken_ledger":1}`)
    _ = expect_s2_held(first, "", `{"missing_event":"c"}`)
  })
}

test "ledger lines are compared by what they say, and that includes a list's order" with scenarios {
  with_demo(() => {
    var ledger = ""
    liftgate = driver_liftgate("10:00")
    events = scale() + liftgate
    expect post(edit ledger, events)[0] == "S2: posting 1, charge $86.50, from $246.00 to $332.50"

    cites = "{cited_form(scale())},{cited_form(liftgate)}"
    backwards = "\{ \"drops\": [], \"cites\": [{cites}], "
      + `"to": 332.50, "from": 246.00, "amount": 86.50, "number": 1, "shipment": "S2", `
      + "\"type\": \"posting\" }\n"
    expect_nothing_due(ledger + backwards, events)

    reordered = ledger.replace(cites, "{cited_form(liftgate)},{cited_form(scale())}")
    _ = expect_s2_held(ledger + reordered, events, `{"broken_ledger":1}`)

    for (number, error) in [("1.0", "a whole number, without a point"), (`"1"`, "a whole number")] {
      expect run_with(ledger.replace(`"number":1`, "\"number\":{number}"), events)
        == (refused("ledger, line 1: number: must be {error}"), "")
    }
  })
}
