import ./freight/adjustment { Mismatch, rebill }
import ./freight/batch { Held }
import ./freight/events { Event }
import ./freight/samples {
  certified, inches, sample_quote, sample_tariffs, service, size, weight, withdrawal, zone,
}

fn lines_for(reported: [Event]) -> List<Text> {
  statement(:adjustment(rebill(sample_tariffs(), sample_quote(), reported)))
    .lines()
    .map(line => Text(line))
}

test "a correction that costs nothing isn't called a charge" {
  expect lines_for([certified("a", 0, size("p", inches(48, 48, 40)))])[0]
    == "S: corrected, and still $343.00"
}

test "overlength and delivery details are shown" {
  lines = lines_for([
    certified("a", 0, size("p", inches(96, 24, 48))),
    certified("b", 0, zone("far")),
    certified("c", 0, service("residential", false)),
  ])
  expect lines[3..] == [
    "  billed: far, 700 lb billed as 1000 lb, p class 100, q class 100",
    "          linehaul $350.00 + fuel $35.00 + overlength $90.00",
    "  cites a, p measures 96 x 24 x 48 in (certified dock, 1970-01-01T00:00:00.000Z)",
    "  cites b, delivered to far (certified dock, 1970-01-01T00:00:00.000Z)",
    "  cites c, residential not provided (certified dock, 1970-01-01T00:00:00.000Z)",
  ]
}

test "events that look like mistakes are shown" {
  expect lines_for([
    certified("a", 0, weight("x", 1)),
    certified("a", 0, weight("x", 2)),
    withdrawal("z"),
  ])[2..]
    == [
      "  no such pallet in the quote: a, x weighs 2 lb (certified dock, 1970-01-01T00:00:00.000Z)",
      "  different readings have the id a",
      "  z was withdrawn, but hasn't been reported",
    ]
}

test "a held shipment says why" {
  held = Held { shipment: "S", reason: :quote_mismatch(Mismatch { quoted: 1200, by_tariff: 343 }) }
  expect statement(:held(held))
    == "S: HELD, because it was quoted $1,200.00, but its tariff gives $343.00\n"
}

test hold_text {
  :unknown_tariff("x")  => "there's no tariff named x"
  :unknown_zone("x")    => "its tariff has no zone named x"
  :unknown_service("x") => "its tariff has no service named x"
  :conflicting_quotes   => "it has quotes that differ"
  :no_quote             => "it has no quote"
  :broken_ledger(2)     => "its ledger is broken at posting 2"
}

test "a name can't start a line of its own" {
  expect statement(:held(Held { shipment: "S\nT: credit", reason: :no_quote })).lines().size == 1
}

test "a run's total may be more than Dollars can hold" {
  billed = rebill(sample_tariffs(), sample_quote(), []).billed
  to: Dollars = 2_000_000_000_000_000
  charge = Posting { shipment: "S", number: 1, amount: to, from: 0, to, cites: [], drops: [] }
  credit = Posting { ..charge, amount: -to, from: to, to: 0 }
  dues = List.filled(100, Due.post(charge, billed)) + List.filled(50, Due.post(credit, billed))
  expect total_line(dues)
    == "total: 150 to post, charges $200,000,000,000,000,000.00, "
      + "credits $100,000,000,000,000,000.00, 0 held\n"
}
