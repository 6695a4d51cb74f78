// Quotes that close, and readings that are late.
import json
import server/scenarios { run_command, write_file }
import ./daily_runs { after_forklift, expect_s2_held, post }
import ./demo {
  demo_quotes, noon, noon_in_new_york, quotes_closing, s2_summary, with_demo,
  with_s2_closing_at_noon,
}
import ./event_lines {
  certified, cited_form, driver_liftgate, forklift, scale, service, size, uncertified, weight,
  withdrawal, zone,
}
import ./statement_parts { without_invoice }
import ./statement_parts { without_invoice }

test "a reading is in time at the instant that its quote closes, and no later" with scenarios {
  with_demo(() => {
    write_file("quotes", quotes_closing(each(noon, noon_in_new_york)))
    in_time = certified("e", "12:00", weight("700.00"))
    expect s2_summary(in_time) == [
      "S2: charge $41.00, from $246.00 to $287.00",
      "  cites e, P1 weighs 700 lb (certified scale-7, 2027-01-05T12:00:00.000Z)",
    ]

    late = in_time.replace(":00Z", ":00.000001Z")
    expect s2_summary(late) == [
      "S2: the quote of $246.00 stands",
      "  late: e, P1 weighs 700 lb (certified scale-7, 2027-01-05T12:00:00.000001Z)",
    ]
    printed = run_command("--json tariffs quotes -", input: late).stdout.lines()[1]
    expect json.parse(printed).at("audit").at("uncited").json()
      == `[{"reason":"late","reading":` + cited_form(late) + "}]"
  })
}

test "less than a microsecond after closing is in time" with scenarios {
  with_s2_closing_at_noon(() => {
    event = certified("c", "12:00", weight("700")).replace(":00Z", ":00.0000009Z")
    expect s2_summary(event)[0] == "S2: charge $41.00, from $246.00 to $287.00"
  })
}

test "two quotes differ unless they close at the same instant" with scenarios {
  with_demo(() => {
    for others in [Text(demo_quotes), quotes_closing(`"2027-01-05T13:00:00Z"`)] {
      write_file("quotes", quotes_closing(noon) + others)
      run = run_command("--json tariffs quotes -", input: scale())
      expect (run.exit_code, run.stderr) == (1, "rebill: held 1 of 3 shipments\n")
      expect run.stdout.lines()[1]
        == `{"type":"held","shipment":"S2","reason":"conflicting_quotes"}`
    }

    write_file("quotes", quotes_closing(noon) + quotes_closing(noon_in_new_york))
    expect s2_summary(scale()) == [
      "S2: charge $41.00, from $246.00 to $287.00",
      "  cites c, P1 weighs 700 lb (certified scale-7, 2027-01-05T08:00:00.000Z)",
    ]
  })
}

test "a late reading neither lowers the bill nor adds a service" with scenarios {
  with_s2_closing_at_noon(() => {
    expect s2_summary(certified("l", "13:00", weight("550")) + driver_liftgate("16:00")) == [
      "S2: the quote of $246.00 stands",
      "  late: l, P1 weighs 550 lb (certified scale-7, 2027-01-05T13:00:00.000Z)",
      "  late: s, liftgate provided (uncertified driver-31, 2027-01-05T16:00:00.000Z)",
    ]
  })
}

test "a late reading that can't be billed on holds nothing up" with scenarios {
  with_s2_closing_at_noon(() => {
    empty = certified("x", "14:00", weight("0"))
    stray = certified("y", "14:00", weight("700", pallet: "P9"))
    mars = certified("z", "14:00", zone("mars"))
    expect s2_summary(scale() + empty + stray + mars) == [
      "S2: charge $41.00, from $246.00 to $287.00",
      "  cites c, P1 weighs 700 lb (certified scale-7, 2027-01-05T08:00:00.000Z)",
      "  late: x, P1 weighs 0 lb (certified scale-7, 2027-01-05T14:00:00.000Z)",
      "  late: y, P9 weighs 700 lb (certified scale-7, 2027-01-05T14:00:00.000Z)",
      "  late: z, delivered to mars (certified scale-7, 2027-01-05T14:00:00.000Z)",
    ]
  })
}

test "a late reading that's withdrawn is listed as withdrawn" with scenarios {
  with_s2_closing_at_noon(() => {
    afternoon = certified("k", "13:00", weight("750.00"))
    expect s2_summary(scale() + afternoon + withdrawal("c") + withdrawal("k")) == [
      "S2: the quote of $246.00 stands",
      "  withdrawn: c, P1 weighs 700 lb (certified scale-7, 2027-01-05T08:00:00.000Z)",
      "  withdrawn: k, P1 weighs 750 lb (certified scale-7, 2027-01-05T13:00:00.000Z)",
    ]
  })
}

test "a late reading doesn't outrank a certified one that was in time" with scenarios {
  with_s2_closing_at_noon(() => {
    afternoon = certified("k", "13:00", weight("750.00"))
    expect s2_summary(scale() + afternoon) == [
      "S2: charge $41.00, from $246.00 to $287.00",
      "  cites c, P1 weighs 700 lb (certified scale-7, 2027-01-05T08:00:00.000Z)",
      "  late: k, P1 weighs 750 lb (certified scale-7, 2027-01-05T13:00:00.000Z)",
    ]

    write_file("quotes", demo_quotes)
    expect s2_summary(scale() + afternoon) == [
      "S2: charge $61.50, from $246.00 to $307.50",
      "  cites k, P1 weighs 750 lb (certified scale-7, 2027-01-05T13:00:00.000Z)",
      "  outranked: c, P1 weighs 700 lb (certified scale-7, 2027-01-05T08:00:00.000Z)",
    ]
  })
}

test "a late certified reading outranks an uncertified one, and the quote stands" with scenarios {
  (f, k) = each(("750", "605"), ("550", "605"), ("0", "605"), ("750", "750"), ("750", "0"))
  with_s2_closing_at_noon(() => {
    expect s2_summary(uncertified("f", "09:00", weight(f)) + certified("k", "13:00", weight(k)))
      == [
        "S2: the quote of $246.00 stands",
        "  outranked: f, P1 weighs {f} lb (uncertified forklift-2, 2027-01-05T09:00:00.000Z)",
        "  late: k, P1 weighs {k} lb (certified scale-7, 2027-01-05T13:00:00.000Z)",
      ]
  })
}

test "a late certified reading gives way if it's withdrawn, or one was in time" with scenarios {
  with_s2_closing_at_noon(() => {
    late = certified("k", "13:00", weight("605.00"))
    expect s2_summary(forklift() + late + withdrawal("k")) == [
      "S2: charge $61.50, from $246.00 to $307.50",
      "  cites f, P1 weighs 750 lb (uncertified forklift-2, 2027-01-05T09:00:00.000Z)",
      "  withdrawn: k, P1 weighs 605 lb (certified scale-7, 2027-01-05T13:00:00.000Z)",
    ]
    expect s2_summary(forklift() + late + scale()) == [
      "S2: charge $41.00, from $246.00 to $287.00",
      "  cites c, P1 weighs 700 lb (certified scale-7, 2027-01-05T08:00:00.000Z)",
      "  outranked: f, P1 weighs 750 lb (uncertified forklift-2, 2027-01-05T09:00:00.000Z)",
      "  late: k, P1 weighs 605 lb (certified scale-7, 2027-01-05T13:00:00.000Z)",
    ]
  })
}

test "a late certified reading only outranks readings of the same thing" with scenarios {
  with_s2_closing_at_noon(() => {
    scan = certified("z", "13:00", size("48", "40", "60"))
    expect s2_summary(forklift() + scan) == [
      "S2: charge $61.50, from $246.00 to $307.50",
      "  cites f, P1 weighs 750 lb (uncertified forklift-2, 2027-01-05T09:00:00.000Z)",
      "  late: z, P1 measures 48 x 40 x 60 in (certified scale-7, 2027-01-05T13:00:00.000Z)",
    ]

    denial = certified("t", "13:00", service("liftgate", false), device: "dock-1")
    expect s2_summary(driver_liftgate("10:00"))[0] == "S2: charge $45.00, from $246.00 to $291.00"
    expect s2_summary(driver_liftgate("10:00") + denial)[0] == "S2: the quote of $246.00 stands"
  })
}

test "closing a quote credits what was posted on a reading that's now late" with scenarios {
  with_demo(() => {
    afternoon = certified("k", "13:00", weight("750.00"))
    var ledger = ""
    expect post(edit ledger, afternoon)[0]
      == "S2: posting 1, charge $61.50, from $246.00 to $307.50"

    write_file("quotes", quotes_closing(noon))
    expect without_invoice("billed", post(edit ledger, afternoon)) == [
      "S2: posting 2, credit $61.50, from $307.50 to $246.00",
      "  drops k, P1 weighs 750 lb (certified scale-7, 2027-01-05T13:00:00.000Z): late",
      "total: 1 to post, charges $0.00, credits $61.50, 0 held",
    ]
    expect ledger.ends_with(
      `"cites":[],"drops":[{"reason":"late","reading":` + cited_form(afternoon) + "}]}\n"
    )

    expect post(edit ledger, afternoon + scale())[0]
      == "S2: posting 3, charge $41.00, from $246.00 to $287.00"
    expect ledger.ends_with(`"cites":[` + cited_form(scale()) + "],\"drops\":[]}\n")
  })
}

test "a posted reading is dropped for the best late certified one, even if it's impossible"
    with scenarios {
  pounds = each("610.00", "0.00", "1e30")
  with_s2_closing_at_noon(() => {
    late = certified("k", "13:00", weight("605.00"))
    var ledger = after_forklift()
    best = certified("m", "14:00", weight(pounds), device: "scale-9")
    expect post(edit ledger, forklift() + late + best)[0]
      == "S2: posting 2, credit $61.50, from $307.50 to $246.00"
    expect ledger.ends_with(
      `"cites":[],"drops":[{"reason":"outranked","reading":F,"by":M}]}`
          .replace("F", cited_form(forklift()))
          .replace("M", cited_form(best))
        + "\n"
    )
    _ = expect_s2_held(ledger, forklift() + late, `{"missing_event":"m"}`)
  })
}

test "a credit is charged back when a late certified reading outranks its own" with scenarios {
  with_s2_closing_at_noon(() => {
    var ledger = ""
    light = uncertified("f", "09:00", weight("550"))
    expect post(edit ledger, light)[0] == "S2: posting 1, credit $20.50, from $246.00 to $225.50"

    late = certified("k", "13:00", weight("605"))
    expect without_invoice("billed", post(edit ledger, light + late)) == [
      "S2: posting 2, charge $20.50, from $225.50 to $246.00",
      "  drops f, P1 weighs 550 lb (uncertified forklift-2, 2027-01-05T09:00:00.000Z): "
        + "outranked by k, P1 weighs 605 lb (certified scale-7, 2027-01-05T13:00:00.000Z)",
      "total: 1 to post, charges $20.50, credits $0.00, 0 held",
    ]
  })
}
