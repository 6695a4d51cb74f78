// What the command refuses, and how it says so.
import server/scenarios { run_command, write_file }
import ./daily_runs { after_forklift, run_with }
import ./demo {
  demo_events, demo_liftgate, demo_quotes, demo_tariffs, quotes_closing, refused, with_demo,
}
import ./event_lines { withdrawal_for }

test "bad input is refused with its place, and nothing is billed" with scenarios {
  with_demo(() => {
    expect run_command("tariffs quotes nowhere") == refused(`"nowhere": no such file or folder`)
    expect run_command("tariffs quotes -", input: demo_events.replace("905", "null"))
      == refused("events, line 8: finding.pounds: is null")
    expect run_command("tariffs quotes -", input: demo_events.replace("905", `"heavy"`))
      == refused("events, line 8: finding.pounds: must be a number")
    write_file("quotes", demo_quotes.replace("600", "0"))
    expect run_command("tariffs quotes events") == refused(
      "quotes, line 2: declared.pallets.P1.pounds: must be more than 0 and at most 100000"
    )
    write_file("quotes", demo_quotes.replace("600", "600.125"))
    expect run_command("tariffs quotes events") == refused(
      "quotes, line 2: declared.pallets.P1.pounds: must have at most 2 digits after the point"
    )
    write_file("quotes", demo_quotes.replace("discount_percent", "discount"))
    expect run_command("tariffs quotes events") == refused(
      "quotes, line 1: terms.discount: the name at column 47 isn't allowed here. Did you mean discount_percent?"
    )
    write_file("quotes", demo_quotes.replace("P2", "P1"))
    expect run_command("tariffs quotes events")
      == refused("quotes, line 1: declared.pallets.P1: appears twice")
    write_file("tariffs", demo_tariffs.replace(`"70": 21`, `"70": -21`))
    expect run_command("tariffs quotes events")
      == refused("tariffs: ltl-2027.zones.local.brackets[3].rates.70: must be 0 to 100000")
  })
}

test "a stream that's cut off mid-line, or a missing operand, is refused" with scenarios {
  with_demo(() => {
    expect run_command("tariffs quotes -", input: demo_events.first_bytes(40))
      == refused("events, line 1: must be JSON, but ends too soon")
    expect run_command("tariffs quotes").exit_code == 2
  })
}

test "a quote's pallet needs an id, or no reading could correct it" with scenarios {
  with_demo(() => {
    write_file("quotes", demo_quotes.replace(`"P2"`, `""`))
    expect run_command("tariffs quotes events")
      == refused("quotes, line 1: declared.pallets.: its name can't be blank")
  })
}

test "an unknown field is reported on its own line, and not on line 1" with scenarios {
  with_demo(() => {
    write_file(
      "events",
      demo_events + `{"type":"withdrawal","shipment":"S1","id":"w1","why":"wet"}`,
    )
    expect run_command("tariffs quotes events")
      == refused("events, line 10: why: the name at column 48 isn't allowed here")
    write_file("tariffs", demo_tariffs.replace(`"minimum": 85`, `"minimun": 85`))
    expect run_command("tariffs quotes events") == refused(
      "tariffs: ltl-2027.services.residential.minimun: line 26: minimun isn't allowed here. Did you mean minimum?"
    )
  })
}

type LineIndex = Int where 0 <= it <= 8
type Column = Int where 0 <= it <= 200

test "wherever a typo is, its error names that line and no other" (
  index: LineIndex,
  column: Column,
  is_in_quotes: Bool,
) with scenarios {
  (file, text) = if is_in_quotes { ("quotes", demo_quotes) } else { ("events", demo_events) }
  var lines = text.lines().map(line => Text(line))
  at = index % lines.size
  lines[at].insert(column % lines[at].size, "x")
  with_demo(() => {
    write_file(file, lines.join("\n"))
    run = run_command("tariffs quotes events")

    // A typo inside a name, such as a device's, is still good input.
    if run.exit_code == 2 {
      expect run.stderr.starts_with("rebill: {file}, line {at + 1}: ")
      expect run.stderr.count("line ") == 1
    }
  })
}

test "a withdrawal's device can't be blank or null" with scenarios {
  with_demo(() => {
    blank = withdrawal_for("", "1")
    expect run_command("tariffs quotes -", input: blank)
      == refused("events, line 1: device: can't be blank")
    expect run_command("tariffs quotes -", input: blank.replace(`""`, "null"))
      == refused("events, line 1: device: is null")
  })
}

test "a closing time that's null, or isn't a time, stops the run" with scenarios {
  not_a_time = "must be a date and time, such as 2026-01-02T03:04:05Z"
  (closes, error) = each(
    ("null", "is null"),
    (`"2027-01-05"`, not_a_time),
    (`"soon"`, not_a_time),
    (`"2027-01-05T12:00:00"`, not_a_time),
    ("1799150400000", not_a_time),
  )
  with_demo(() => {
    write_file("quotes", quotes_closing(closes))
    expect run_command("tariffs quotes events") == refused("quotes, line 2: closes: {error}")
  })
}

test "a tariff with two classes of one name, or a service with no price, is refused"
    with scenarios {
  no_price = "services.liftgate: needs a per_hundredweight or a minimum"
  (from, to, error) = each(
    (`"name": "70"`, `"name": "125"`, "classes: must have different names"),
    (demo_liftgate, "\{}", no_price),
    (demo_liftgate, `{"maximum":225}`, no_price),
  )
  with_demo(() => {
    write_file("tariffs", demo_tariffs.replace(from, to))
    expect run_command("tariffs quotes events") == refused("tariffs: ltl-2027.{error}")
  })
}

test "a ledger that's missing, or has a bad line, stops the run" with scenarios {
  with_demo(() => {
    expect run_command("--ledger nowhere tariffs quotes events")
      == refused(`"nowhere": no such file or folder`)

    good = after_forklift()
    archived = good.replace("S2", "S0")
    adjustment = run_command("--json tariffs quotes events").stdout
    for (line, error) in [
      (Text(good.first_bytes(60)), "must be JSON, but ends too soon"),
      (adjustment, "type: must be posting or held"),
      (good.replace(`"number":1`, `"number":0`), "number: must be at least 1"),
      (good.replace(`"number":1`, `"number":1.5`), "number: must be a whole number"),
      (good.replace(`,"drops":[]`, ""), "drops: is needed"),
      (archived.replace(`"number":1`, `"number":-1`), "number: must be at least 1"),
      (Text(`{"type":"held","shipment":"S2"}`), "reason: is needed"),
    ] {
      expect run_with(good + "\n" + line, demo_events) == (refused("ledger, line 3: {error}"), "")
    }
  })
}

test "a second ledger stops the run, even if it's the same file" with scenarios {
  options = each(
    "--ledger 2026.jsonl --ledger 2027.jsonl",
    "--ledger 2027.jsonl --ledger 2026.jsonl",
    "--ledger 2026.jsonl --ledger 2026.jsonl",
    "--ledger=2026.jsonl --ledger 2027.jsonl",
    "--ledger 2026.jsonl --json --ledger=2027.jsonl",
  )
  with_demo(() => {
    write_file("2026.jsonl", run_with("", demo_events).1)
    write_file("2027.jsonl", "")
    run = run_command("{options} tariffs quotes events")
    expect (run.exit_code, run.stdout) == (2, "")
    expect run.stderr.contains("--ledger was given twice")
  })
}
