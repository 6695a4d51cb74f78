// What's posted after someone edits a tariff.
import server/scenarios { write_file }
import ./daily_runs { expect_s2_held, post, run_with }
import ./demo { demo_quotes, demo_tariffs, with_demo }
import ./event_lines { certified, scale, weight }
import ./statement_parts { lines_of, without_invoice }

test "a new rate bills an old reading again, if the quoted total doesn't move" with scenarios {
  with_demo(() => {
    var ledger = ""
    heavy = certified("g", "08:00", weight("1000"))
    expect post(edit ledger, heavy)[0] == "S2: posting 1, charge $14.00, from $246.00 to $260.00"

    write_file("tariffs", demo_tariffs.replace(`"70": 26`, `"70": 30`))
    (run, _) = run_with(ledger, heavy)
    expect without_invoice("billed", lines_of(run.stdout)) == [
      "S2: posting 2, charge $40.00, from $260.00 to $300.00",
      "  cites g, P1 weighs 1000 lb (certified scale-7, 2027-01-05T08:00:00.000Z)",
      "S3: HELD, because it was quoted $475.00, but its tariff gives $505.00",
      "total: 1 to post, charges $40.00, credits $0.00, 1 held",
    ]
  })
}

test "a quote that a new rate reprices is only held if it has a total or a posting" with scenarios {
  with_demo(() => {
    var at_old_rates = ""
    expect post(edit at_old_rates, scale())[0]
      == "S2: posting 1, charge $41.00, from $246.00 to $287.00"

    write_file("tariffs", demo_tariffs.replace(`"92.5": 41`, `"92.5": 45`))
    mismatch = `{"quote_mismatch":{"quoted":246.00,"by_tariff":270.00}}`
    expect expect_s2_held("", scale(), mismatch)[0]
      == "S2: HELD, because it was quoted $246.00, but its tariff gives $270.00"

    write_file("quotes", demo_quotes.replace(`,"total":246`, ""))
    var ledger = ""
    expect post(edit ledger, scale())[0] == "S2: posting 1, charge $45.00, from $270.00 to $315.00"
    _ = expect_s2_held(at_old_rates, scale(), `{"broken_ledger":1}`)
  })
}
