// The numbers in a reading: how they're rounded, and what an impossible one does.
import decimal
import server/scenarios { CommandResult, run_command }
import ./demo { demo_events, s2_lines, with_demo }
import ./event_lines { certified, reading, size, weight, withdrawal }
import ./statement_parts { billed_invoice, headlines, lines_of }

// Each number that a device measures, with its limit in hundredths.
table Measured | limit: Int {
  pounds       | 100_000_00
  length       | 1000_00
  width        | 1000_00
  height       | 1000_00
}

fn measuring(measured: Measured, number: Str, pallet: Str = "P1") -> Text {
  finding = match measured {
    :pounds => weight(number, pallet)
    :length => size(number, "40", "48", pallet)
    :width => size("48", number, "48", pallet)
    :height => size("48", "40", number, pallet)
  }

  certified("z", "14:00", finding)
}

fn run_measuring(measured: Measured, number: Str) -> CommandResult {
  run_command("--json tariffs quotes -", input: demo_events + measuring(measured, number))
}

test "a weight is rounded to two places, half up" with scenarios {
  with_demo(() => {
    expect s2_lines(certified("z", "14:00", weight("612.004")))[0]
      == "S2: the quote of $246.00 stands"
    lines = s2_lines(certified("z", "14:00", weight("612.005")))
    expect lines[0] == "S2: charge $4.93, from $246.00 to $250.93"
    expect billed_invoice(lines) == [
      "  billed: local, 612.01 lb in the bracket from 500 lb, P1 class 92.5",
      "          linehaul $200.74 + fuel $50.19",
    ]
  })
}

test "an empty scale holds only its own shipment, until it's withdrawn" with scenarios {
  with_demo(() => {
    events = demo_events + certified("z", "14:00", weight("0"))
    run = run_command("tariffs quotes -", input: events)
    expect (run.exit_code, run.stderr) == (1, "rebill: held 1 of 3 shipments\n")
    expect headlines(lines_of(run.stdout)) == [
      "S1: charge $32.53, from $567.00 to $599.53",
      "S2: HELD, because reading z is impossible",
      "S3: credit $46.80, from $475.00 to $428.20",
    ]
    expect run_command("--json tariffs quotes -", input: events).stdout.lines()[1]
      == `{"type":"held","shipment":"S2","reason":{"impossible_reading":"z"}}`
    expect s2_lines(events + withdrawal("z"))
      == s2_lines(demo_events)
        + ["  withdrawn: z, P1 weighs 0 lb (certified scale-7, 2027-01-05T14:00:00.000Z)"]
  })
}

test "an impossible reading is ranked by certification and then time" with scenarios {
  with_demo(() => {
    for (is_certified, time, standing) in [
      (true, "08:19", "certified"),
      (false, "14:00", "uncertified"),
    ] {
      expect s2_lines(demo_events + reading("z", "scale-7", is_certified, time, weight("0")))
        == s2_lines(demo_events)
          + ["  outranked: z, P1 weighs 0 lb ({standing} scale-7, 2027-01-05T{time}:00.000Z)"]
    }

    tied = demo_events + certified("z", "08:20", weight("0"))
    expect run_command("tariffs quotes -", input: tied).stdout
      .contains("S2: HELD, because reading z is impossible\n")
  })
}

test "an impossible reading only holds a shipment whose quote has its pallet" with scenarios {
  (measured, number, shown) = each(
    (Measured.pounds, "-5", "weighs -5 lb"),
    (Measured.pounds, "0.004", "weighs 0 lb"),
    (Measured.pounds, "100000.01", "weighs 100000.01 lb"),
    (Measured.pounds, "1e30", "weighs 1e30 lb"),
    (Measured.height, "0", "measures 48 x 40 x 0 in"),
  )
  with_demo(() => {
    run = run_command("tariffs quotes -", input: measuring(measured, number))
    expect (run.exit_code, run.stdout.lines()[1])
      == (1, "S2: HELD, because reading z is impossible")
    expect s2_lines(measuring(measured, number, pallet: "P9")) == [
      "S2: the quote of $246.00 stands",
      "  no such pallet in the quote: z, P9 {shown} (certified scale-7, 2027-01-05T14:00:00.000Z)",
    ]
  })
}

type Places = Int where 0 <= it <= 9
type Power = Int where -3 <= it <= 16

test "any number is billed as rounded or holds its shipment, and leaves the others alone" (
  measured: Measured,
  digits: i32,
  places: Places,
  power: Power?,
) with scenarios {
  number = decimal.text(digits, places) + (power.map(p => "e{p}") else "")
  shift = (power else 0) - places + 2
  unit = i128(10.pow(shift.abs()))
  hundredths = if shift >= 0 { digits * unit } else { (digits + unit / 2) / unit }
  with_demo(() => {
    usual = run_command("--json tariffs quotes events").stdout
    run = run_measuring(measured, number)
    is_possible = 0 < hundredths <= measured.limit
    expect run.exit_code == if is_possible { 0 } else { 1 }

    lines = run.stdout.lines()
    expect (lines[0], lines[2]) == (usual.lines()[0], usual.lines()[2])
    if is_possible {
      expect run == run_measuring(measured, decimal.text(hundredths, 2))
    } else {
      expect lines[1] == `{"type":"held","shipment":"S2","reason":{"impossible_reading":"z"}}`
    }
  })
}
