// The command's main job and its options. Its other tests are in command/, by topic.
import server/scenarios { CommandResult, run_command, write_file }
import ./command/demo {
  demo_events, demo_liftgate, demo_quotes, demo_statement, demo_tariffs, only, s2_lines, s2_summary,
  with_demo,
}
import ./command/event_lines { certified, driver_liftgate, zone }
import ./command/statement_parts { billed_invoice }

test "the demo prints its statement" with scenarios {
  with_demo(() => {
    expect run_command("tariffs quotes events") == CommandResult { stdout: demo_statement }
  })
}

test "with --json, each shipment gets a line" with scenarios {
  with_demo(() => {
    run = run_command("--json tariffs quotes events")
    expect (run.exit_code, run.stderr) == (0, "")
    nets = run.stdout.lines().map(line => json.parse(line).at("net").json())
    expect nets == ["32.53", "0.00", "-46.80"]
  })
}

// At 10.49 pounds a cubic foot, the pallet just misses its quoted class. So it's 559.5 lb at $81
// for 100, which is $453.20, less 62.5%, plus 28.35% for fuel, plus $85 for a residential delivery.
test "terms that aren't whole are billed to the cent, and --json shows all of it" with scenarios {
  with_demo(() => {
    write_file("tariffs", demo_tariffs.replace(`"from_density": 10}`, `"from_density": 10.5}`))
    write_file(
      "quotes",
      only("S2", demo_quotes)
        .replace(`20,"fuel_percent":25`, `62.5,"fuel_percent":28.35`)
        .replace("local", "regional")
        .replace("246", "181.94"),
    )
    weighed = `"shipment":"S2","id":"w","device":"scale","certified":true,`
      + `"at":"2027-01-05T08:10:00.000Z","finding":{"of":"weight","pallet":"P1","pounds":559.50}}`
    delivered = `"shipment":"S2","id":"s","device":"driver","certified":false,`
      + `"at":"2027-01-05T16:45:00.000Z",`
      + `"finding":{"of":"service","service":"residential","provided":true}}`
    write_file("events", [weighed, delivered].map(rest => `{"type":"reading",` + rest).join("\n"))

    inches = `"inches":{"length":48.00,"width":40.00,"height":48.00}`
    expected = `{"type":"adjustment","shipment":"S2","net":121.19,`
      + `"quoted":{"zone":"regional","pallets":[{"id":"P1","pounds":600.00,`
      + inches
      + `,"class":"92.5"}],"pounds":600.00,"bracket_from":500.00,"linehaul":141.75,"fuel":40.19,`
      + `"overlength":0.00,"services":[],"total":181.94},`
      + `"billed":{"zone":"regional","pallets":[{"id":"P1","pounds":559.50,`
      + inches
      + `,"class":"125"}],"pounds":559.50,"bracket_from":500.00,"linehaul":169.95,"fuel":48.18,`
      + `"overlength":0.00,"services":[{"service":"residential","charge":85.00}],"total":303.13},`
      + `"cited":[{`
      + delivered
      + `,{`
      + weighed
      + `],`
      + `"audit":{"uncited":[],"reused_ids":[],"unmatched_withdrawals":[]}}`
    expect run_command("--json tariffs quotes events") == CommandResult { stdout: expected + "\n" }
  })
}

test "of two zones at one instant, the one whose id is first in byte order governs" with scenarios {
  with_demo(() => {
    expect s2_summary(
      certified("10", "08:00", zone("regional")) + certified("9", "08:00", zone("local"))
    )
      == [
        "S2: charge $132.00, from $246.00 to $378.00",
        "  cites 10, delivered to regional (certified scale-7, 2027-01-05T08:00:00.000Z)",
        "  outranked: 9, delivered to local (certified scale-7, 2027-01-05T08:00:00.000Z)",
      ]

    events = certified("a", "08:00", zone("local")) + certified("b", "08:00", zone("regional"))
    expect s2_summary(events)[0] == "S2: the quote of $246.00 stands"
  })
}

test "a service is free if its tariff says so" with scenarios {
  with_demo(() => {
    free = each(`{"minimum":0}`, `{"per_hundredweight":0}`, `{"minimum":0,"maximum":null}`)
    write_file("tariffs", demo_tariffs.replace(demo_liftgate, free))
    lines = s2_lines(driver_liftgate("10:00"))
    expect lines[0] == "S2: corrected, and still $246.00"
    expect billed_invoice(lines) == [
      "  billed: local, 600 lb in the bracket from 500 lb, P1 class 92.5",
      "          linehaul $196.80 + fuel $49.20 + liftgate $0.00",
    ]
  })
}

test "a quote that differs, between two that agree, holds its shipment" with scenarios {
  with_demo(() => {
    other = only("S1", demo_quotes).replace("regional", "local")
    write_file("quotes", demo_quotes + other + "\n" + demo_quotes)
    run = run_command("tariffs quotes events")
    expect (run.exit_code, run.stderr) == (1, "rebill: held 1 of 3 shipments\n")
    expect run.stdout.lines()[0] == "S1: HELD, because it has quotes that differ"
  })
}

test "events may come from standard input, in any order, with blank lines" with scenarios {
  with_demo(() => {
    shuffled = demo_events.lines().reversed().join("\r\n\n") + "\n" + demo_events
    expect run_command("tariffs quotes -", input: shuffled) == run_command("tariffs quotes events")
  })
}

test "a held shipment is printed with the rest, and the exit code is 1" with scenarios {
  with_demo(() => {
    run = run_command(
      "--json tariffs quotes -",
      input: `{"type":"withdrawal","shipment":"S0","id":"a"}`,
    )
    expect (run.exit_code, run.stderr) == (1, "rebill: held 1 of 4 shipments\n")
    expect run.stdout.lines()[0] == `{"type":"held","shipment":"S0","reason":"no_quote"}`
    expect run.stdout.lines().size == 4
  })
}

test "--json may be given twice" with scenarios {
  with_demo(() => {
    expect run_command("--json --json tariffs quotes events")
      == run_command("--json tariffs quotes events")
  })
}
