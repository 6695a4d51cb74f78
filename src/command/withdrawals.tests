// Withdrawals, when different readings have one id.
import server/scenarios { run_command, write_file }
import ./demo { s2_lines, s2_summary, with_demo }
import ./event_lines { certified, scale, uncertified, weight, withdrawal, withdrawal_for }

// The scale confirms S2's quote. The forklift numbers its own readings, so both have a reading 1.
fn clashing_ids() -> Text {
  certified("1", "08:00", weight("605"))
    + uncertified("1", "09:00", weight("1900"))
    + uncertified("2", "09:05", weight("750"))
}

test "a withdrawal that names the forklift leaves the scale's reading" with scenarios {
  with_demo(() => {
    expect s2_lines(clashing_ids() + withdrawal_for("forklift-2", "1")) == [
      "S2: the quote of $246.00 stands",
      "  withdrawn: 1, P1 weighs 1900 lb (uncertified forklift-2, 2027-01-05T09:00:00.000Z)",
      "  agrees with the quote: 1, P1 weighs 605 lb (certified scale-7, 2027-01-05T08:00:00.000Z)",
      "  outranked: 2, P1 weighs 750 lb (uncertified forklift-2, 2027-01-05T09:05:00.000Z)",
      "  different readings have the id 1",
    ]
  })
}

test "a withdrawal that names the scale lets the forklift govern" with scenarios {
  with_demo(() => {
    lines = s2_lines(clashing_ids() + withdrawal_for("scale-7", "1"))
    expect lines[0] == "S2: charge $61.50, from $246.00 to $307.50"
    expect lines.filter(line => line.starts_with("  cites"))
      == ["  cites 2, P1 weighs 750 lb (uncertified forklift-2, 2027-01-05T09:05:00.000Z)"]
  })
}

test "a withdrawal for a device that hasn't used its id is pointed out" with scenarios {
  with_demo(() => {
    events = clashing_ids() + withdrawal_for("scale-9", "1")
    expect s2_lines(events)
      == s2_lines(clashing_ids()) + ["  1 was withdrawn for scale-9, which hasn't reported it"]
    expect s2_lines(events)[0] == "S2: the quote of $246.00 stands"
    expect run_command("--json tariffs quotes -", input: events).stdout
      .lines()[1]
      .ends_with(
        `"unmatched_withdrawals":[],"unmatched_device_withdrawals":[{"id":"1","device":"scale-9"}]}}`
      )
  })
}

test "a withdrawal that could mean either of two devices holds its shipment" with scenarios {
  with_demo(() => {
    write_file("events", clashing_ids() + withdrawal("1"))
    run = run_command("tariffs quotes events")
    expect run.stdout.lines() == [
      "S1: the quote of $567.00 stands",
      "S2: HELD, because the withdrawal of 1 names no device, and more than one used that id",
      "S3: the quote of $475.00 stands",
    ]
    expect (run.exit_code, run.stderr) == (1, "rebill: held 1 of 3 shipments\n")
    expect run_command("--json tariffs quotes events").stdout.lines()[1]
      == `{"type":"held","shipment":"S2","reason":{"unclear_withdrawal":"1"}}`
  })
}

test "that hold lifts once each device has a withdrawal that names it" with scenarios {
  with_demo(() => {
    events = clashing_ids() + withdrawal("1") + withdrawal_for("forklift-2", "1")
    expect run_command("tariffs quotes -", input: events)
      == run_command("tariffs quotes -", input: clashing_ids() + withdrawal("1"))

    resent = withdrawal_for("scale-7", "1") + certified("3", "08:00", weight("605"))
    expect s2_lines(events + resent)[0] == "S2: the quote of $246.00 stands"
  })
}

test "a reading that's sent again as uncertified still governs, until withdrawn" with scenarios {
  with_demo(() => {
    events = scale()
      + uncertified("c", "08:00", weight("700.00"), device: "scale-7")
      + certified("b", "07:00", weight("600"), device: "scale-9")
    expect s2_summary(events) == [
      "S2: charge $41.00, from $246.00 to $287.00",
      "  cites c, P1 weighs 700 lb (certified scale-7, 2027-01-05T08:00:00.000Z)",
      "  outranked: b, P1 weighs 600 lb (certified scale-9, 2027-01-05T07:00:00.000Z)",
      "  outranked: c, P1 weighs 700 lb (uncertified scale-7, 2027-01-05T08:00:00.000Z)",
      "  different readings have the id c",
    ]
    expect s2_summary(events + withdrawal_for("scale-7", "c")) == [
      "S2: the quote of $246.00 stands",
      "  agrees with the quote: b, P1 weighs 600 lb (certified scale-9, 2027-01-05T07:00:00.000Z)",
      "  withdrawn: c, P1 weighs 700 lb (uncertified scale-7, 2027-01-05T08:00:00.000Z)",
      "  withdrawn: c, P1 weighs 700 lb (certified scale-7, 2027-01-05T08:00:00.000Z)",
      "  different readings have the id c",
    ]
  })
}
