import ./freight/adjustment { Mismatch, rebill }
import ./freight/batch { Held }
import ./freight/due { whats_due }
import ./freight/events { Event }
import ./freight/quote { Quote }
import ./freight/samples {
  at, certified, inches, sample_quote, sample_tariffs, service, size, uncertified, weight,
  withdrawal, withdrawal_for, zone,
}
import ./freight/units { Name, PalletWeight }

fn lines_for(reported: [Event]) -> List<Text> {
  statement(:adjustment(rebill(sample_tariffs(), sample_quote(), reported)))
    .lines()
    .map(line => Text(line))
}

test "a correction that costs nothing isn't called a charge" {
  expect lines_for([certified("a", 0, size("p", inches(48, 48, 40)))])[0]
    == "S: corrected, and still $343.00"
}

test "overlength and delivery details are shown" {
  lines = lines_for([
    certified("a", 0, size("p", inches(96, 24, 48))),
    certified("b", 0, zone("far")),
    certified("c", 0, service("residential", false)),
  ])
  expect lines[3..] == [
    "  billed: far, 700 lb billed as 1000 lb, p class 100, q class 100",
    "          linehaul $350.00 + fuel $35.00 + overlength $90.00",
    "  cites a, p measures 96 x 24 x 48 in (certified dock, 1970-01-01T00:00:00.000Z)",
    "  cites b, delivered to far (certified dock, 1970-01-01T00:00:00.000Z)",
    "  cites c, residential not provided (certified dock, 1970-01-01T00:00:00.000Z)",
  ]
}

test "events that look like mistakes are shown" {
  expect lines_for([
    certified("a", 0, weight("x", 1)),
    certified("a", 0, weight("x", 2)),
    withdrawal("z"),
  ])[2..]
    == [
      "  no such pallet in the quote: a, x weighs 2 lb (certified dock, 1970-01-01T00:00:00.000Z)",
      "  different readings have the id a",
      "  z was withdrawn, but hasn't been reported",
    ]
}

test "a held shipment says why" {
  held = Held { shipment: "S", reason: :quote_mismatch(Mismatch { quoted: 1200, by_tariff: 343 }) }
  expect statement(:held(held))
    == "S: HELD, because it was quoted $1,200.00, but its tariff gives $343.00\n"
}

test hold_text {
  :unknown_tariff("x")  => "there's no tariff named x"
  :unknown_zone("x")    => "its tariff has no zone named x"
  :unknown_service("x") => "its tariff has no service named x"
  :conflicting_quotes   => "it has quotes that differ"
  :no_quote             => "it has no quote"
  :broken_ledger(2)     => "its ledger is broken at posting 2"
}

test "a name can't start a line of its own" {
  expect statement(:held(Held { shipment: "S\nT: credit", reason: :no_quote })).lines().size == 1
}

test "a run's total may be more than Dollars can hold" {
  Adjustment { billed, audit, .. } = rebill(sample_tariffs(), sample_quote(), [])
  to: Dollars = 2_000_000_000_000_000
  charge = Posting { shipment: "S", number: 1, amount: to, from: 0, to, cites: [], drops: [] }
  credit = Posting { ..charge, amount: -to, from: to, to: 0 }
  dues = List.filled(100, Due.post(charge, billed, audit))
    + List.filled(50, Due.post(credit, billed, audit))
  expect total_line(dues, 0)
    == "total: 150 to post, charges $200,000,000,000,000,000.00, "
      + "credits $100,000,000,000,000,000.00, 0 held\n"
}

type Few = Int where 0 <= it <= 3

type Sent =
  | weighing(id: Few, is_certified: Bool, minute: Few, pallet: Few, pounds: Few)
  | withdrawal(id: Few)
  | withdrawal_for(id: Few, device: Few)

const pallets: List<Name> = ["p", "q", "P", "x\ny"]
const weights: List<PalletWeight> = [300, 400, 430, 450]
const devices: List<Name> = ["dock", "Dock", "forklift", "crane"]

fn event_for(sent: Sent) -> Event {
  match sent {
    :weighing(id, is_certified, minute, pallet, pounds) => {
      found = weight(pallets[pallet], weights[pounds])
      if is_certified {
        certified("c{id}", minute, found)
      } else {
        uncertified("u{id}", minute, found)
      }
    }
    :withdrawal(id) => withdrawal("c{id}")
    :withdrawal_for(id, device) => withdrawal_for(devices[device], "c{id}")
  }
}

// Whatever else the plain statement says about a shipment is a warning.
const routine_lines: List<Text> = [
  "S: ",
  "  quoted: ",
  "  billed: ",
  "          linehaul ",
  "  cites ",
  "  agrees with the quote: ",
  "  outranked: ",
  "  withdrawn: ",
  "  late: ",
]

test "what's due ends with the plain statement's warnings, before and after it's posted" (
  sent: List<Sent>,
  closes: Few,
) {
  quote = Quote { ..sample_quote(), closes: at(closes) }
  reported = sent.map(event_for)
  plain = statement(:adjustment(rebill(sample_tariffs(), quote, reported)))
  warnings = plain.lines().filter(line => not routine_lines.any(start => line.starts_with(start)))
  unposted: List<Str> = if warnings.is_empty() { [] } else { ["S: nothing to post"] + warnings }

  first = whats_due(sample_tariffs(), [quote], reported, [])[0]
  printed = due_statement(first)
  line = first.ledger_line() else {
    expect printed.lines() == unposted
    return
  }

  :posting(posting) = line else panic("nothing here holds a shipment")
  expect printed.lines()[3 + posting.cites.size..] == warnings
  expect due_statement(whats_due(sample_tariffs(), [quote], reported, [line])[0]).lines()
    == unposted
}
