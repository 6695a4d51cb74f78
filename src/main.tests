// These tests run the real main on a simulated machine.
import decimal
import server/scenarios { CommandResult, run_command, write_file }
import ./command/event_lines {
  certified, cited_form, driver_liftgate, forklift, reading, scale, service, size, uncertified,
  weight, withdrawal, withdrawal_for, zone,
}
import ./command/statement_parts {
  billed_invoice, headlines, lines_about, lines_of, without_invoice,
}

const demo_tariffs: Str = embed "../demo/tariffs.json"
const demo_quotes: Str = embed "../demo/quotes.jsonl"
const demo_events: Str = embed "../demo/events.jsonl"
const demo_statement: Str = embed "../demo/statement.txt"

// The lines of one of the demo's files that are about this shipment.
fn only(shipment: Str, file: Str) -> Text {
  file.lines().filter(line => line.contains("\"{shipment}\"")).join("\n")
}

// The lines that are about any other.
fn all_but(shipment: Str, file: Str) -> Text {
  file.lines().filter(line => not line.contains("\"{shipment}\"")).join("\n")
}

fn with_demo(scene: fn()) {
  files = [
    ("tariffs", demo_tariffs.bytes),
    ("quotes", demo_quotes.bytes),
    ("events", demo_events.bytes),
  ]
  scenarios.run(main, autostart: false, files: files, scene)
}

fn refused(message: Str) -> CommandResult {
  CommandResult { exit_code: 2, stderr: "rebill: {message}\n" }
}

test "the demo prints its statement" with scenarios {
  with_demo(() => {
    expect run_command("tariffs quotes events") == CommandResult { stdout: demo_statement }
  })
}

test "with --json, each shipment gets a line" with scenarios {
  with_demo(() => {
    run = run_command("--json tariffs quotes events")
    expect (run.exit_code, run.stderr) == (0, "")
    nets = run.stdout.lines().map(line => json.parse(line).at("net").json())
    expect nets == ["32.53", "0.00", "-46.80"]
  })
}

// At 10.49 pounds a cubic foot, the pallet just misses its quoted class. So it's 559.5 lb at $81
// for 100, which is $453.20, less 62.5%, plus 28.35% for fuel, plus $85 for a residential delivery.
test "terms that aren't whole are billed to the cent, and --json shows all of it" with scenarios {
  with_demo(() => {
    write_file("tariffs", demo_tariffs.replace(`"from_density": 10}`, `"from_density": 10.5}`))
    write_file(
      "quotes",
      only("S2", demo_quotes)
        .replace(`20,"fuel_percent":25`, `62.5,"fuel_percent":28.35`)
        .replace("local", "regional")
        .replace("246", "181.94"),
    )
    weighed = `"shipment":"S2","id":"w","device":"scale","certified":true,`
      + `"at":"2027-01-05T08:10:00.000Z","finding":{"of":"weight","pallet":"P1","pounds":559.50}}`
    delivered = `"shipment":"S2","id":"s","device":"driver","certified":false,`
      + `"at":"2027-01-05T16:45:00.000Z",`
      + `"finding":{"of":"service","service":"residential","provided":true}}`
    write_file("events", [weighed, delivered].map(rest => `{"type":"reading",` + rest).join("\n"))

    inches = `"inches":{"length":48.00,"width":40.00,"height":48.00}`
    expected = `{"type":"adjustment","shipment":"S2","net":121.19,`
      + `"quoted":{"zone":"regional","pallets":[{"id":"P1","pounds":600.00,`
      + inches
      + `,"class":"92.5"}],"pounds":600.00,"bracket_from":500.00,"linehaul":141.75,"fuel":40.19,`
      + `"overlength":0.00,"services":[],"total":181.94},`
      + `"billed":{"zone":"regional","pallets":[{"id":"P1","pounds":559.50,`
      + inches
      + `,"class":"125"}],"pounds":559.50,"bracket_from":500.00,"linehaul":169.95,"fuel":48.18,`
      + `"overlength":0.00,"services":[{"service":"residential","charge":85.00}],"total":303.13},`
      + `"cited":[{`
      + delivered
      + `,{`
      + weighed
      + `],`
      + `"audit":{"uncited":[],"reused_ids":[],"unmatched_withdrawals":[]}}`
    expect run_command("--json tariffs quotes events") == CommandResult { stdout: expected + "\n" }
  })
}

test "a quote that differs, between two that agree, holds its shipment" with scenarios {
  with_demo(() => {
    other = only("S1", demo_quotes).replace("regional", "local")
    write_file("quotes", demo_quotes + other + "\n" + demo_quotes)
    run = run_command("tariffs quotes events")
    expect (run.exit_code, run.stderr) == (1, "rebill: held 1 of 3 shipments\n")
    expect run.stdout.lines()[0] == "S1: HELD, because it has quotes that differ"
  })
}

test "events may come from standard input, in any order, with blank lines" with scenarios {
  with_demo(() => {
    shuffled = demo_events.lines().reversed().join("\r\n\n") + "\n" + demo_events
    expect run_command("tariffs quotes -", input: shuffled) == run_command("tariffs quotes events")
  })
}

test "a held shipment is printed with the rest, and the exit code is 1" with scenarios {
  with_demo(() => {
    run = run_command(
      "--json tariffs quotes -",
      input: `{"type":"withdrawal","shipment":"S0","id":"a"}`,
    )
    expect (run.exit_code, run.stderr) == (1, "rebill: held 1 of 4 shipments\n")
    expect run.stdout.lines()[0] == `{"type":"held","shipment":"S0","reason":"no_quote"}`
    expect run.stdout.lines().size == 4
  })
}

test "bad input is refused with its place, and nothing is billed" with scenarios {
  with_demo(() => {
    expect run_command("tariffs quotes nowhere") == refused(`"nowhere": no such file or folder`)
    expect run_command("tariffs quotes -", input: demo_events.replace("905", "null"))
      == refused("events, line 8: finding.pounds: is null")
    expect run_command("tariffs quotes -", input: demo_events.replace("905", `"heavy"`))
      == refused("events, line 8: finding.pounds: must be a number")
    write_file("quotes", demo_quotes.replace("600", "0"))
    expect run_command("tariffs quotes events") == refused(
      "quotes, line 2: declared.pallets.P1.pounds: must be more than 0 and at most 100000"
    )
    write_file("quotes", demo_quotes.replace("600", "600.125"))
    expect run_command("tariffs quotes events") == refused(
      "quotes, line 2: declared.pallets.P1.pounds: must have at most 2 digits after the point"
    )
    write_file("quotes", demo_quotes.replace("discount_percent", "discount"))
    expect run_command("tariffs quotes events") == refused(
      "quotes, line 1: terms.discount: the name at column 47 isn't allowed here. Did you mean discount_percent?"
    )
    write_file("quotes", demo_quotes.replace("P2", "P1"))
    expect run_command("tariffs quotes events")
      == refused("quotes, line 1: declared.pallets.P1: appears twice")
    write_file("tariffs", demo_tariffs.replace(`"70": 21`, `"70": -21`))
    expect run_command("tariffs quotes events")
      == refused("tariffs: ltl-2027.zones.local.brackets[3].rates.70: must be 0 to 100000")
  })
}

test "a stream that's cut off mid-line, or a missing operand, is refused" with scenarios {
  with_demo(() => {
    expect run_command("tariffs quotes -", input: demo_events.first_bytes(40))
      == refused("events, line 1: must be JSON, but ends too soon")
    expect run_command("tariffs quotes").exit_code == 2
  })
}

test "a quote's pallet needs an id, or no reading could correct it" with scenarios {
  with_demo(() => {
    write_file("quotes", demo_quotes.replace(`"P2"`, `""`))
    expect run_command("tariffs quotes events")
      == refused("quotes, line 1: declared.pallets.: its name can't be blank")
  })
}

test "an unknown field is reported on its own line, and not on line 1" with scenarios {
  with_demo(() => {
    write_file(
      "events",
      demo_events + `{"type":"withdrawal","shipment":"S1","id":"w1","why":"wet"}`,
    )
    expect run_command("tariffs quotes events")
      == refused("events, line 10: why: the name at column 48 isn't allowed here")
    write_file("tariffs", demo_tariffs.replace(`"minimum": 85`, `"minimun": 85`))
    expect run_command("tariffs quotes events") == refused(
      "tariffs: ltl-2027.services.residential.minimun: line 26: minimun isn't allowed here. Did you mean minimum?"
    )
  })
}

type LineIndex = Int where 0 <= it <= 8
type Column = Int where 0 <= it <= 200

test "wherever a typo is, its error names that line and no other" (
  index: LineIndex,
  column: Column,
  is_in_quotes: Bool,
) with scenarios {
  (file, text) = if is_in_quotes { ("quotes", demo_quotes) } else { ("events", demo_events) }
  var lines = text.lines().map(line => Text(line))
  at = index % lines.size
  lines[at].insert(column % lines[at].size, "x")
  with_demo(() => {
    write_file(file, lines.join("\n"))
    run = run_command("tariffs quotes events")

    // A typo inside a name, such as a device's, is still good input.
    if run.exit_code == 2 {
      expect run.stderr.starts_with("rebill: {file}, line {at + 1}: ")
      expect run.stderr.count("line ") == 1
    }
  })
}

// What's printed about S2, when these events hold nothing up.
fn s2_lines(events: Str) -> List<Text> {
  run = run_command("tariffs quotes -", input: events)
  expect (run.exit_code, run.stderr) == (0, "")
  lines_about("S2", lines_of(run.stdout))
}

// The scale confirms S2's quote. The forklift numbers its own readings, so both have a reading 1.
fn clashing_ids() -> Text {
  certified("1", "08:00", weight("605"))
    + uncertified("1", "09:00", weight("1900"))
    + uncertified("2", "09:05", weight("750"))
}

test "a withdrawal that names the forklift leaves the scale's reading" with scenarios {
  with_demo(() => {
    expect s2_lines(clashing_ids() + withdrawal_for("forklift-2", "1")) == [
      "S2: the quote of $246.00 stands",
      "  withdrawn: 1, P1 weighs 1900 lb (uncertified forklift-2, 2027-01-05T09:00:00.000Z)",
      "  agrees with the quote: 1, P1 weighs 605 lb (certified scale-7, 2027-01-05T08:00:00.000Z)",
      "  outranked: 2, P1 weighs 750 lb (uncertified forklift-2, 2027-01-05T09:05:00.000Z)",
      "  different readings have the id 1",
    ]
  })
}

test "a withdrawal that names the scale lets the forklift govern" with scenarios {
  with_demo(() => {
    lines = s2_lines(clashing_ids() + withdrawal_for("scale-7", "1"))
    expect lines[0] == "S2: charge $61.50, from $246.00 to $307.50"
    expect lines.filter(line => line.starts_with("  cites"))
      == ["  cites 2, P1 weighs 750 lb (uncertified forklift-2, 2027-01-05T09:05:00.000Z)"]
  })
}

test "a withdrawal for a device that hasn't used its id is pointed out" with scenarios {
  with_demo(() => {
    events = clashing_ids() + withdrawal_for("scale-9", "1")
    expect s2_lines(events)
      == s2_lines(clashing_ids()) + ["  1 was withdrawn for scale-9, which hasn't reported it"]
    expect s2_lines(events)[0] == "S2: the quote of $246.00 stands"
    expect run_command("--json tariffs quotes -", input: events).stdout
      .lines()[1]
      .ends_with(
        `"unmatched_withdrawals":[],"unmatched_device_withdrawals":[{"id":"1","device":"scale-9"}]}}`
      )
  })
}

test "a withdrawal's device can't be blank or null" with scenarios {
  with_demo(() => {
    blank = withdrawal_for("", "1")
    expect run_command("tariffs quotes -", input: blank)
      == refused("events, line 1: device: can't be blank")
    expect run_command("tariffs quotes -", input: blank.replace(`""`, "null"))
      == refused("events, line 1: device: is null")
  })
}

test "a withdrawal that could mean either of two devices holds its shipment" with scenarios {
  with_demo(() => {
    write_file("events", clashing_ids() + withdrawal("1"))
    run = run_command("tariffs quotes events")
    expect run.stdout.lines() == [
      "S1: the quote of $567.00 stands",
      "S2: HELD, because the withdrawal of 1 names no device, and more than one used that id",
      "S3: the quote of $475.00 stands",
    ]
    expect (run.exit_code, run.stderr) == (1, "rebill: held 1 of 3 shipments\n")
    expect run_command("--json tariffs quotes events").stdout.lines()[1]
      == `{"type":"held","shipment":"S2","reason":{"unclear_withdrawal":"1"}}`
  })
}

test "that hold lifts once each device has a withdrawal that names it" with scenarios {
  with_demo(() => {
    events = clashing_ids() + withdrawal("1") + withdrawal_for("forklift-2", "1")
    expect run_command("tariffs quotes -", input: events)
      == run_command("tariffs quotes -", input: clashing_ids() + withdrawal("1"))

    resent = withdrawal_for("scale-7", "1") + certified("3", "08:00", weight("605"))
    expect s2_lines(events + resent)[0] == "S2: the quote of $246.00 stands"
  })
}

test "an empty scale holds only its own shipment, until it's withdrawn" with scenarios {
  with_demo(() => {
    events = demo_events + certified("z", "14:00", weight("0"))
    run = run_command("tariffs quotes -", input: events)
    expect (run.exit_code, run.stderr) == (1, "rebill: held 1 of 3 shipments\n")
    expect headlines(lines_of(run.stdout)) == [
      "S1: charge $32.53, from $567.00 to $599.53",
      "S2: HELD, because reading z is impossible",
      "S3: credit $46.80, from $475.00 to $428.20",
    ]
    expect run_command("--json tariffs quotes -", input: events).stdout.lines()[1]
      == `{"type":"held","shipment":"S2","reason":{"impossible_reading":"z"}}`
    expect s2_lines(events + withdrawal("z"))
      == s2_lines(demo_events)
        + ["  withdrawn: z, P1 weighs 0 lb (certified scale-7, 2027-01-05T14:00:00.000Z)"]
  })
}

test "a weight is rounded to two places, half up" with scenarios {
  with_demo(() => {
    expect s2_lines(certified("z", "14:00", weight("612.004")))[0]
      == "S2: the quote of $246.00 stands"
    lines = s2_lines(certified("z", "14:00", weight("612.005")))
    expect lines[0] == "S2: charge $4.93, from $246.00 to $250.93"
    expect billed_invoice(lines) == [
      "  billed: local, 612.01 lb in the bracket from 500 lb, P1 class 92.5",
      "          linehaul $200.74 + fuel $50.19",
    ]
  })
}

// Each number that a device measures, with its limit in hundredths.
table Measured | limit: Int {
  pounds       | 100_000_00
  length       | 1000_00
  width        | 1000_00
  height       | 1000_00
}

fn measuring(measured: Measured, number: Str, pallet: Str = "P1") -> Text {
  finding = match measured {
    :pounds => weight(number, pallet)
    :length => size(number, "40", "48", pallet)
    :width => size("48", number, "48", pallet)
    :height => size("48", "40", number, pallet)
  }

  certified("z", "14:00", finding)
}

fn run_measuring(measured: Measured, number: Str) -> CommandResult {
  run_command("--json tariffs quotes -", input: demo_events + measuring(measured, number))
}

test "an impossible reading is ranked by certification and then time" with scenarios {
  with_demo(() => {
    for (is_certified, time, standing) in [
      (true, "08:19", "certified"),
      (false, "14:00", "uncertified"),
    ] {
      expect s2_lines(demo_events + reading("z", "scale-7", is_certified, time, weight("0")))
        == s2_lines(demo_events)
          + ["  outranked: z, P1 weighs 0 lb ({standing} scale-7, 2027-01-05T{time}:00.000Z)"]
    }

    tied = demo_events + certified("z", "08:20", weight("0"))
    expect run_command("tariffs quotes -", input: tied).stdout
      .contains("S2: HELD, because reading z is impossible\n")
  })
}

test "an impossible reading only holds a shipment whose quote has its pallet" with scenarios {
  (measured, number, shown) = each(
    (Measured.pounds, "-5", "weighs -5 lb"),
    (Measured.pounds, "0.004", "weighs 0 lb"),
    (Measured.pounds, "100000.01", "weighs 100000.01 lb"),
    (Measured.pounds, "1e30", "weighs 1e30 lb"),
    (Measured.height, "0", "measures 48 x 40 x 0 in"),
  )
  with_demo(() => {
    run = run_command("tariffs quotes -", input: measuring(measured, number))
    expect (run.exit_code, run.stdout.lines()[1])
      == (1, "S2: HELD, because reading z is impossible")
    expect s2_lines(measuring(measured, number, pallet: "P9")) == [
      "S2: the quote of $246.00 stands",
      "  no such pallet in the quote: z, P9 {shown} (certified scale-7, 2027-01-05T14:00:00.000Z)",
    ]
  })
}

type Places = Int where 0 <= it <= 9
type Power = Int where -3 <= it <= 16

test "any number is billed as rounded or holds its shipment, and leaves the others alone" (
  measured: Measured,
  digits: i32,
  places: Places,
  power: Power?,
) with scenarios {
  number = decimal.text(digits, places) + (power.map(p => "e{p}") else "")
  shift = (power else 0) - places + 2
  unit = i128(10.pow(shift.abs()))
  hundredths = if shift >= 0 { digits * unit } else { (digits + unit / 2) / unit }
  with_demo(() => {
    usual = run_command("--json tariffs quotes events").stdout
    run = run_measuring(measured, number)
    is_possible = 0 < hundredths <= measured.limit
    expect run.exit_code == if is_possible { 0 } else { 1 }

    lines = run.stdout.lines()
    expect (lines[0], lines[2]) == (usual.lines()[0], usual.lines()[2])
    if is_possible {
      expect run == run_measuring(measured, decimal.text(hundredths, 2))
    } else {
      expect lines[1] == `{"type":"held","shipment":"S2","reason":{"impossible_reading":"z"}}`
    }
  })
}

const nothing_due = "total: 0 to post, charges $0.00, credits $0.00, 0 held\n"

// Returns the statement and then the JSON, which end the same way.
fn run_with(ledger: Str, events: Str) -> (CommandResult, Text) {
  write_file("ledger", ledger)
  run = run_command("--ledger ledger tariffs quotes -", input: events)
  as_json = run_command("--json --ledger ledger tariffs quotes -", input: events)
  expect (as_json.exit_code, as_json.stderr) == (run.exit_code, run.stderr)
  (run, as_json.stdout)
}

fn expect_nothing_due(ledger: Str, events: Str) {
  expect run_with(ledger, events) == (CommandResult { stdout: nothing_due }, "")
}

// Does the clerk's daily routine, and returns the statement.
fn post(edit ledger: Text, events: Str) -> List<Text> {
  (run, output) = run_with(ledger, events)
  expect (run.exit_code, run.stderr) == (0, "")
  ledger += output
  expect_nothing_due(ledger, events)
  lines_of(run.stdout)
}

test "the demo is posted once, however its ledger is ordered or archived" with scenarios {
  with_demo(() => {
    var ledger = ""
    expect post(edit ledger, demo_events) == [
      "S1: posting 1, charge $32.53, from $567.00 to $599.53",
      "  billed: regional, 885 lb billed as 1000 lb, P1 class 92.5, P2 class 125",
      "          linehaul $433.60 + fuel $108.40 + liftgate $57.53",
      "  cites d1, P2 measures 40 x 48 x 42 in (certified scanner-1, 2027-01-05T08:12:00.000Z)",
      "  cites s1, liftgate provided (uncertified driver-31, 2027-01-05T16:45:00.000Z)",
      "  cites w1, P1 weighs 585 lb (certified scale-7, 2027-01-05T08:10:00.000Z)",
      "S3: posting 1, credit $46.80, from $475.00 to $428.20",
      "  billed: local, 1320 lb in the bracket from 1000 lb, P1 class 70",
      "          linehaul $274.56 + fuel $68.64 + residential $85.00",
      "  cites w5, P1 weighs 1320 lb (certified scale-7, 2027-01-05T08:25:00.000Z)",
      "total: 2 to post, charges $32.53, credits $46.80, 0 held",
    ]

    cited = run_command("--json tariffs quotes events").stdout
      .lines()
      .map(line => json.parse(line).at("cited").json())
    expect ledger.lines() == [
      `{"type":"posting","shipment":"S1","number":1,"amount":32.53,"from":567.00,"to":599.53,`
        + "\"cites\":{cited[0]},\"drops\":[]}",
      `{"type":"posting","shipment":"S3","number":1,"amount":-46.80,"from":475.00,"to":428.20,`
        + "\"cites\":{cited[2]},\"drops\":[]}",
    ]

    expect_nothing_due((ledger + " \n" + ledger).lines().reversed().join("\r\n"), demo_events)
    write_file("quotes", all_but("S3", demo_quotes))
    expect_nothing_due(ledger, all_but("S3", demo_events))
  })
}

fn after_forklift() -> Text {
  var ledger = ""
  expect post(edit ledger, forklift())[0] == "S2: posting 1, charge $61.50, from $246.00 to $307.50"
  ledger
}

test "each day posts the difference from the day before, and says why" with scenarios {
  with_demo(() => {
    var ledger = after_forklift()
    expect post(edit ledger, forklift() + scale())[0]
      == "S2: posting 2, credit $20.50, from $307.50 to $287.00"
    expect ledger.lines()[1]
      == `{"type":"posting","shipment":"S2","number":2,"amount":-20.50,"from":307.50,"to":287.00,`
        + `"cites":[C],"drops":[{"reason":"outranked","reading":F,"by":C}]}`
          .replace("C", cited_form(scale()))
          .replace("F", cited_form(forklift()))

    events = forklift() + scale() + certified("k", "10:00", weight("605.00"), device: "scale-9")
    expect post(edit ledger, events) == [
      "S2: posting 3, credit $41.00, from $287.00 to $246.00",
      "  billed: local, 600 lb in the bracket from 500 lb, P1 class 92.5",
      "          linehaul $196.80 + fuel $49.20",
      "  drops c, P1 weighs 700 lb (certified scale-7, 2027-01-05T08:00:00.000Z): outranked by "
        + "k, P1 weighs 605 lb (certified scale-9, 2027-01-05T10:00:00.000Z)",
      "total: 1 to post, charges $0.00, credits $41.00, 0 held",
    ]
    expect_nothing_due("", events)
  })
}

test "a reading that changes only the citations waits for the next posting" with scenarios {
  with_demo(() => {
    var ledger = after_forklift()
    events = forklift() + certified("m", "10:00", weight("750"))
    expect_nothing_due(ledger, events)

    expect without_invoice("billed", post(edit ledger, events + driver_liftgate("16:00"))) == [
      "S2: posting 2, charge $48.75, from $307.50 to $356.25",
      "  cites m, P1 weighs 750 lb (certified scale-7, 2027-01-05T10:00:00.000Z)",
      "  cites s, liftgate provided (uncertified driver-31, 2027-01-05T16:00:00.000Z)",
      "  drops f, P1 weighs 750 lb (uncertified forklift-2, 2027-01-05T09:00:00.000Z): "
        + "outranked by m, P1 weighs 750 lb (certified scale-7, 2027-01-05T10:00:00.000Z)",
      "total: 1 to post, charges $48.75, credits $0.00, 0 held",
    ]
  })
}

test "a reading that was rounded, or has microseconds, is found again" with scenarios {
  with_demo(() => {
    var ledger = ""
    expect post(
      edit ledger,
      forklift().replace("750.00", "750.125").replace(":00Z", ":00.123456Z"),
    )[0] == "S2: posting 1, charge $61.55, from $246.00 to $307.55"
  })
}

// Returns the statement. The output is appended to the ledger, and changes nothing.
fn expect_s2_held(ledger: Str, events: Str, reason: Str) -> List<Text> {
  (run, output) = run_with(ledger, events)
  expect (run.exit_code, run.stderr) == (1, "rebill: held 1 of 3 shipments\n")
  held = `{"type":"held","shipment":"S2","reason":` + reason + "}"
  expect output.lines().filter(line => line.contains("S2")) == [held]
  expect run_with(ledger + output, events).1 == held + "\n"
  lines_of(run.stdout)
}

test "a run that lacks a posted reading, or its withdrawal, undoes nothing" with scenarios {
  with_demo(() => {
    missing = `{"missing_event":"f"}`
    var ledger = after_forklift()
    expect expect_s2_held(ledger, "", missing)[0]
      == "S2: HELD, because its ledger names reading f, and the events lack it or its withdrawal"
    _ = expect_s2_held(ledger, forklift().replace("750", "760"), missing)

    expect without_invoice("billed", post(edit ledger, forklift() + withdrawal("f"))) == [
      "S2: posting 2, credit $61.50, from $307.50 to $246.00",
      "  drops f, P1 weighs 750 lb (uncertified forklift-2, 2027-01-05T09:00:00.000Z): withdrawn",
      "total: 1 to post, charges $0.00, credits $61.50, 0 held",
    ]
    expect ledger.ends_with(
      `"cites":[],"drops":[{"reason":"withdrawn","reading":` + cited_form(forklift()) + "}]}\n"
    )
    _ = expect_s2_held(ledger, forklift(), missing)
  })
}

test "a hold doesn't reverse a posting, and its line in the ledger is passed over" with scenarios {
  with_demo(() => {
    ledger = after_forklift()
    events = forklift() + certified("z", "14:00", weight("0"))
    expect expect_s2_held(ledger, events, `{"impossible_reading":"z"}`) == [
      "S2: HELD, because reading z is impossible",
      "total: 0 to post, charges $0.00, credits $0.00, 1 held",
    ]
    expect_nothing_due(ledger + run_with(ledger, events).1, events + withdrawal("z"))
  })
}

type Damage = gap | clash | wrong_amount | repriced

test "a broken ledger holds only its own shipment" with scenarios {
  with_demo(() => {
    var ledger = after_forklift()
    events = forklift() + scale() + certified("k", "10:00", weight("605.00"), device: "scale-9")
    _ = post(edit ledger, forklift() + scale())
    _ = post(edit ledger, events)
    second = ledger.lines()[1] + "\n"
    (damaged, number) = match each(Damage.all) {
      :gap => (ledger.replace(second, ""), 2)
      :clash => (ledger + second.cut_text(`"drops"`).0 + "\"drops\":[]}\n", 2)
      :wrong_amount => (ledger.replace("61.50", "61.49"), 1)
      :repriced => {
        s2 = only("S2", demo_quotes)
        cheaper = s2.replace(`_percent":20`, `_percent":25`).replace(`,"total":246`, "")
        write_file("quotes", demo_quotes.replace(s2, cheaper))
        (ledger, 1)
      }
    }

    lines =
      expect_s2_held(damaged, events + only("S3", demo_events), "\{\"broken_ledger\":{number}}")
    expect headlines(lines) == [
      "S2: HELD, because its ledger is broken at posting {number}",
      "S3: posting 1, credit $46.80, from $475.00 to $428.20",
      "total: 1 to post, charges $0.00, credits $46.80, 1 held",
    ]
  })
}

test "a ledger that's missing, or has a bad line, stops the run" with scenarios {
  with_demo(() => {
    expect run_command("--ledger nowhere tariffs quotes events")
      == refused(`"nowhere": no such file or folder`)

    good = after_forklift()
    archived = good.replace("S2", "S0")
    adjustment = run_command("--json tariffs quotes events").stdout
    for (line, error) in [
      (Text(good.first_bytes(60)), "must be JSON, but ends too soon"),
      (adjustment, "type: must be posting or held"),
      (good.replace(`"number":1`, `"number":0`), "number: must be at least 1"),
      (good.replace(`"number":1`, `"number":1.5`), "number: must be a whole number"),
      (good.replace(`,"drops":[]`, ""), "drops: is needed"),
      (archived.replace(`"number":1`, `"number":-1`), "number: must be at least 1"),
      (Text(`{"type":"held","shipment":"S2"}`), "reason: is needed"),
    ] {
      expect run_with(good + "\n" + line, demo_events) == (refused("ledger, line 3: {error}"), "")
    }
  })
}

const noon: Str = `"2027-01-05T12:00:00Z"`
const noon_in_new_york: Str = `"2027-01-05T07:00:00-05:00"`

// `closes` is JSON.
fn quotes_closing(closes: Str) -> Text {
  demo_quotes.replace(`"S2",`, `"S2","closes":` + closes + ",")
}

fn with_s2_closing_at_noon(scene: fn()) {
  with_demo(() => {
    write_file("quotes", quotes_closing(noon))
    scene()
  })
}

// S2's statement, without the two invoices.
fn s2_summary(events: Str) -> List<Text> {
  lines = s2_lines(events)
  if lines[0].ends_with(" stands") { return lines }
  without_invoice("billed", without_invoice("quoted", lines))
}

test "a reading is in time at the instant that its quote closes, and no later" with scenarios {
  with_demo(() => {
    write_file("quotes", quotes_closing(each(noon, noon_in_new_york)))
    in_time = certified("e", "12:00", weight("700.00"))
    expect s2_summary(in_time) == [
      "S2: charge $41.00, from $246.00 to $287.00",
      "  cites e, P1 weighs 700 lb (certified scale-7, 2027-01-05T12:00:00.000Z)",
    ]

    late = in_time.replace(":00Z", ":00.000001Z")
    expect s2_summary(late) == [
      "S2: the quote of $246.00 stands",
      "  late: e, P1 weighs 700 lb (certified scale-7, 2027-01-05T12:00:00.000001Z)",
    ]
    printed = run_command("--json tariffs quotes -", input: late).stdout.lines()[1]
    expect json.parse(printed).at("audit").at("uncited").json()
      == `[{"reason":"late","reading":` + cited_form(late) + "}]"
  })
}

test "a late reading doesn't outrank a certified one that was in time" with scenarios {
  with_s2_closing_at_noon(() => {
    afternoon = certified("k", "13:00", weight("750.00"))
    expect s2_summary(scale() + afternoon) == [
      "S2: charge $41.00, from $246.00 to $287.00",
      "  cites c, P1 weighs 700 lb (certified scale-7, 2027-01-05T08:00:00.000Z)",
      "  late: k, P1 weighs 750 lb (certified scale-7, 2027-01-05T13:00:00.000Z)",
    ]

    write_file("quotes", demo_quotes)
    expect s2_summary(scale() + afternoon) == [
      "S2: charge $61.50, from $246.00 to $307.50",
      "  cites k, P1 weighs 750 lb (certified scale-7, 2027-01-05T13:00:00.000Z)",
      "  outranked: c, P1 weighs 700 lb (certified scale-7, 2027-01-05T08:00:00.000Z)",
    ]
  })
}

test "a late reading neither lowers the bill nor adds a service" with scenarios {
  with_s2_closing_at_noon(() => {
    expect s2_summary(certified("l", "13:00", weight("550")) + driver_liftgate("16:00")) == [
      "S2: the quote of $246.00 stands",
      "  late: l, P1 weighs 550 lb (certified scale-7, 2027-01-05T13:00:00.000Z)",
      "  late: s, liftgate provided (uncertified driver-31, 2027-01-05T16:00:00.000Z)",
    ]
  })
}

test "a late reading that can't be billed on holds nothing up" with scenarios {
  with_s2_closing_at_noon(() => {
    empty = certified("x", "14:00", weight("0"))
    stray = certified("y", "14:00", weight("700", pallet: "P9"))
    mars = certified("z", "14:00", zone("mars"))
    expect s2_summary(scale() + empty + stray + mars) == [
      "S2: charge $41.00, from $246.00 to $287.00",
      "  cites c, P1 weighs 700 lb (certified scale-7, 2027-01-05T08:00:00.000Z)",
      "  late: x, P1 weighs 0 lb (certified scale-7, 2027-01-05T14:00:00.000Z)",
      "  late: y, P9 weighs 700 lb (certified scale-7, 2027-01-05T14:00:00.000Z)",
      "  late: z, delivered to mars (certified scale-7, 2027-01-05T14:00:00.000Z)",
    ]
  })
}

test "a late reading that's withdrawn is listed as withdrawn" with scenarios {
  with_s2_closing_at_noon(() => {
    afternoon = certified("k", "13:00", weight("750.00"))
    expect s2_summary(scale() + afternoon + withdrawal("c") + withdrawal("k")) == [
      "S2: the quote of $246.00 stands",
      "  withdrawn: c, P1 weighs 700 lb (certified scale-7, 2027-01-05T08:00:00.000Z)",
      "  withdrawn: k, P1 weighs 750 lb (certified scale-7, 2027-01-05T13:00:00.000Z)",
    ]
  })
}

test "a closing time that's null, or isn't a time, stops the run" with scenarios {
  not_a_time = "must be a date and time, such as 2026-01-02T03:04:05Z"
  (closes, error) = each(
    ("null", "is null"),
    (`"2027-01-05"`, not_a_time),
    (`"soon"`, not_a_time),
    (`"2027-01-05T12:00:00"`, not_a_time),
    ("1799150400000", not_a_time),
  )
  with_demo(() => {
    write_file("quotes", quotes_closing(closes))
    expect run_command("tariffs quotes events") == refused("quotes, line 2: closes: {error}")
  })
}

test "two quotes differ unless they close at the same instant" with scenarios {
  with_demo(() => {
    for others in [Text(demo_quotes), quotes_closing(`"2027-01-05T13:00:00Z"`)] {
      write_file("quotes", quotes_closing(noon) + others)
      run = run_command("--json tariffs quotes -", input: scale())
      expect (run.exit_code, run.stderr) == (1, "rebill: held 1 of 3 shipments\n")
      expect run.stdout.lines()[1]
        == `{"type":"held","shipment":"S2","reason":"conflicting_quotes"}`
    }

    write_file("quotes", quotes_closing(noon) + quotes_closing(noon_in_new_york))
    expect s2_summary(scale()) == [
      "S2: charge $41.00, from $246.00 to $287.00",
      "  cites c, P1 weighs 700 lb (certified scale-7, 2027-01-05T08:00:00.000Z)",
    ]
  })
}

test "closing a quote credits what was posted on a reading that's now late" with scenarios {
  with_demo(() => {
    afternoon = certified("k", "13:00", weight("750.00"))
    var ledger = ""
    expect post(edit ledger, afternoon)[0]
      == "S2: posting 1, charge $61.50, from $246.00 to $307.50"

    write_file("quotes", quotes_closing(noon))
    expect without_invoice("billed", post(edit ledger, afternoon)) == [
      "S2: posting 2, credit $61.50, from $307.50 to $246.00",
      "  drops k, P1 weighs 750 lb (certified scale-7, 2027-01-05T13:00:00.000Z): late",
      "total: 1 to post, charges $0.00, credits $61.50, 0 held",
    ]
    expect ledger.ends_with(
      `"cites":[],"drops":[{"reason":"late","reading":` + cited_form(afternoon) + "}]}\n"
    )

    expect post(edit ledger, afternoon + scale())[0]
      == "S2: posting 3, charge $41.00, from $246.00 to $287.00"
    expect ledger.ends_with(`"cites":[` + cited_form(scale()) + "],\"drops\":[]}\n")
  })
}

test "a late certified reading outranks an uncertified one, and the quote stands" with scenarios {
  (f, k) = each(("750", "605"), ("550", "605"), ("0", "605"), ("750", "750"), ("750", "0"))
  with_s2_closing_at_noon(() => {
    expect s2_summary(uncertified("f", "09:00", weight(f)) + certified("k", "13:00", weight(k)))
      == [
        "S2: the quote of $246.00 stands",
        "  outranked: f, P1 weighs {f} lb (uncertified forklift-2, 2027-01-05T09:00:00.000Z)",
        "  late: k, P1 weighs {k} lb (certified scale-7, 2027-01-05T13:00:00.000Z)",
      ]
  })
}

test "a late certified reading gives way if it's withdrawn, or one was in time" with scenarios {
  with_s2_closing_at_noon(() => {
    late = certified("k", "13:00", weight("605.00"))
    expect s2_summary(forklift() + late + withdrawal("k")) == [
      "S2: charge $61.50, from $246.00 to $307.50",
      "  cites f, P1 weighs 750 lb (uncertified forklift-2, 2027-01-05T09:00:00.000Z)",
      "  withdrawn: k, P1 weighs 605 lb (certified scale-7, 2027-01-05T13:00:00.000Z)",
    ]
    expect s2_summary(forklift() + late + scale()) == [
      "S2: charge $41.00, from $246.00 to $287.00",
      "  cites c, P1 weighs 700 lb (certified scale-7, 2027-01-05T08:00:00.000Z)",
      "  outranked: f, P1 weighs 750 lb (uncertified forklift-2, 2027-01-05T09:00:00.000Z)",
      "  late: k, P1 weighs 605 lb (certified scale-7, 2027-01-05T13:00:00.000Z)",
    ]
  })
}

test "a late certified reading only outranks readings of the same thing" with scenarios {
  with_s2_closing_at_noon(() => {
    scan = certified("z", "13:00", size("48", "40", "60"))
    expect s2_summary(forklift() + scan) == [
      "S2: charge $61.50, from $246.00 to $307.50",
      "  cites f, P1 weighs 750 lb (uncertified forklift-2, 2027-01-05T09:00:00.000Z)",
      "  late: z, P1 measures 48 x 40 x 60 in (certified scale-7, 2027-01-05T13:00:00.000Z)",
    ]

    denial = certified("t", "13:00", service("liftgate", false), device: "dock-1")
    expect s2_summary(driver_liftgate("10:00"))[0] == "S2: charge $45.00, from $246.00 to $291.00"
    expect s2_summary(driver_liftgate("10:00") + denial)[0] == "S2: the quote of $246.00 stands"
  })
}

test "a posted reading is dropped for the best late certified one, even if it's impossible"
    with scenarios {
  pounds = each("610.00", "0.00", "1e30")
  with_s2_closing_at_noon(() => {
    late = certified("k", "13:00", weight("605.00"))
    var ledger = after_forklift()
    best = certified("m", "14:00", weight(pounds), device: "scale-9")
    expect post(edit ledger, forklift() + late + best)[0]
      == "S2: posting 2, credit $61.50, from $307.50 to $246.00"
    expect ledger.ends_with(
      `"cites":[],"drops":[{"reason":"outranked","reading":F,"by":M}]}`
          .replace("F", cited_form(forklift()))
          .replace("M", cited_form(best))
        + "\n"
    )
    _ = expect_s2_held(ledger, forklift() + late, `{"missing_event":"m"}`)
  })
}

test "a second ledger stops the run, even if it's the same file" with scenarios {
  options = each(
    "--ledger 2026.jsonl --ledger 2027.jsonl",
    "--ledger 2027.jsonl --ledger 2026.jsonl",
    "--ledger 2026.jsonl --ledger 2026.jsonl",
    "--ledger=2026.jsonl --ledger 2027.jsonl",
    "--ledger 2026.jsonl --json --ledger=2027.jsonl",
  )
  with_demo(() => {
    write_file("2026.jsonl", run_with("", demo_events).1)
    write_file("2027.jsonl", "")
    run = run_command("{options} tariffs quotes events")
    expect (run.exit_code, run.stdout) == (2, "")
    expect run.stderr.contains("--ledger was given twice")
  })
}

test "--json may be given twice" with scenarios {
  with_demo(() => {
    expect run_command("--json --json tariffs quotes events")
      == run_command("--json tariffs quotes events")
  })
}

test "a warning comes last under its posting, and is printed for as long as it's true"
    with scenarios {
  with_demo(() => {
    events = scale() + withdrawal_for("scale7", "c")
    warning = "  c was withdrawn for scale7, which hasn't reported it"
    (first, ledger) = run_with("", events)
    expect without_invoice("billed", lines_of(first.stdout)) == [
      "S2: posting 1, charge $41.00, from $246.00 to $287.00",
      "  cites c, P1 weighs 700 lb (certified scale-7, 2027-01-05T08:00:00.000Z)",
      warning,
      "total: 1 to post, charges $41.00, credits $0.00, 0 held",
    ]
    expect ledger == run_with("", scale()).1

    expect run_with(ledger, events)
      == (CommandResult { stdout: "S2: nothing to post\n{warning}\n" + nothing_due }, "")
    expect_nothing_due(ledger, scale())
  })
}

test "with a ledger, a stray pallet and a reused id are shown, and a good reading isn't"
    with scenarios {
  with_demo(() => {
    stray = certified("x", "08:00", weight("900", pallet: "p1"))
    expect run_with("", stray).0.stdout.lines() == [
      "S2: nothing to post",
      "  no such pallet in the quote: x, p1 weighs 900 lb (certified scale-7, 2027-01-05T08:00:00.000Z)",
      nothing_due.trim(),
    ]
    expect_nothing_due("", certified("k", "13:00", weight("605.00")))

    events = scale() + withdrawal("c") + certified("c", "09:00", weight("650"))
    printed = run_with(run_with("", scale()).1, events).0.stdout
    expect without_invoice("billed", lines_of(printed)) == [
      "S2: posting 2, credit $41.00, from $287.00 to $246.00",
      "  drops c, P1 weighs 700 lb (certified scale-7, 2027-01-05T08:00:00.000Z): withdrawn",
      "  different readings have the id c",
      "total: 1 to post, charges $0.00, credits $41.00, 0 held",
    ]
  })
}

const demo_liftgate: Str = `{"per_hundredweight": 6.50, "minimum": 45, "maximum": 225}`

test "a tariff with two classes of one name, or a service with no price, is refused"
    with scenarios {
  no_price = "services.liftgate: needs a per_hundredweight or a minimum"
  (from, to, error) = each(
    (`"name": "70"`, `"name": "125"`, "classes: must have different names"),
    (demo_liftgate, "\{}", no_price),
    (demo_liftgate, `{"maximum":225}`, no_price),
  )
  with_demo(() => {
    write_file("tariffs", demo_tariffs.replace(from, to))
    expect run_command("tariffs quotes events") == refused("tariffs: ltl-2027.{error}")
  })
}

test "a service is free if its tariff says so" with scenarios {
  with_demo(() => {
    free = each(`{"minimum":0}`, `{"per_hundredweight":0}`, `{"minimum":0,"maximum":null}`)
    write_file("tariffs", demo_tariffs.replace(demo_liftgate, free))
    lines = s2_lines(driver_liftgate("10:00"))
    expect lines[0] == "S2: corrected, and still $246.00"
    expect billed_invoice(lines) == [
      "  billed: local, 600 lb in the bracket from 500 lb, P1 class 92.5",
      "          linehaul $196.80 + fuel $49.20 + liftgate $0.00",
    ]
  })
}
