// Calls the library as another project does, which sees only what rebill.stet exports.
import json
import rebill {
  Destination, Event, Finding, LedgerLine, Measurement, Quote, Reading, SentWeighing, Tariffs,
  Withdrawal,
}

const demo_tariffs: Str = embed "../demo/tariffs.json"
const demo_quotes: Str = embed "../demo/quotes.jsonl"
const demo_events: Str = embed "../demo/events.jsonl"

fn tariffs() -> Tariffs { json.decode_strict<Tariffs>(demo_tariffs) }

fn quotes() -> List<Quote> {
  demo_quotes.lines().map(line => json.decode_strict<Quote>(line))
}

test "another project can rebill a batch" {
  reported = demo_events.lines().map(line => json.decode_strict<Event>(line))
  nets = rebill.rebill_all(tariffs(), quotes(), reported).map(outcome => match outcome {
    :adjustment(adjustment) => "{adjustment.shipment} {adjustment.net}"
    :held(held) => "{held.shipment} {held.reason}"
  })

  expect nets == ["S1 32.53", "S2 0.00", "S3 -46.80"]
}

fn delivered_to(zone: rebill.Name) -> Event {
  :reading(Reading {
    shipment: "S2",
    id: "z",
    device: "driver",
    certified: false,
    at: Moment.epoch(),
    finding: :zone(Destination { zone }),
  })
}

test "another project can build events, rebill one shipment, and see why it's held" {
  quote = quotes()[1]
  withdrawal = Event.withdrawal(Withdrawal { shipment: "S2", id: "z" })
  expect rebill.rebill(tariffs(), quote, [delivered_to("regional")]).net == 132
  expect rebill.rebill(tariffs(), quote, [delivered_to("moon")]) fails :unknown_zone("moon")
  expect rebill.rebill(tariffs(), quote, [delivered_to("moon"), withdrawal]).net == 0
}

fn weighed(number: Str) -> Event {
  pounds = Measurement.read(number) else panic("that's a number")
  :reading(Reading {
    shipment: "S2",
    id: "z",
    device: "scale-7",
    certified: true,
    at: Moment.epoch(),
    finding: Finding.from_sent(:weight(SentWeighing { pallet: "P1", pounds })),
  })
}

test "another project's readings are rounded or held as the command's are" {
  quote = quotes()[1]
  withdrawal = Event.withdrawal(Withdrawal { shipment: "S2", id: "z", device: "scale-7" })
  expect rebill.rebill(tariffs(), quote, [weighed("612.005")]).net == 4.93
  expect rebill.rebill(tariffs(), quote, [weighed("1e30")]) fails :impossible_reading("z")
  expect rebill.rebill(tariffs(), quote, [weighed("1e30"), withdrawal]).net == 0

  number = each("612.005", "1e30")
  line = json.encode(weighed("600")).replace("600.00", number)
  expect json.decode_strict<Event>(line) == weighed(number)
}

test "another project can keep a ledger as JSON, and post only what's due" {
  var saved = List<Text>(), amounts = List<rebill.Dollars>()
  var reported = List<Event>()
  for event in [weighed("750"), delivered_to("local"), weighed("700")] {
    reported.push(event)
    lines = saved.map(line => json.decode_strict<LedgerLine>(line))
    for due in rebill.whats_due(tariffs(), quotes(), reported, lines) {
      if due is :post(posting, _, _) { amounts.push(posting.amount) }
      if due.ledger_line() is some(line) { saved.push(json.encode(line)) }
    }
  }

  expect amounts == [61.50, -20.50]
  expect saved[1].starts_with(`{"type":"posting","shipment":"S2","number":2,"amount":-20.50,`)
}

test "another project gets the audit's warnings with what's due" {
  slip = Event.withdrawal(Withdrawal { shipment: "S2", id: "z", device: "scale7" })
  reported = [weighed("700"), weighed("750"), slip]
  warnings = rebill.Audit {
    uncited: [],
    reused_ids: ["z"],
    unmatched_withdrawals: [],
    unmatched_device_withdrawals: [rebill.DeviceId { id: "z", device: "scale7" }],
  }

  :post(posting, _, given) =
    rebill.whats_due(tariffs(), quotes(), reported, [])[1] else panic("700 lb is out of tolerance")
  expect given == warnings
  expect rebill.whats_due(tariffs(), quotes(), reported, [:posting(posting)])[1]
    == :nothing("S2", warnings)
}

test "another project can close a quote" {
  reported = [weighed("700")]
  in_time = Quote { ..quotes()[1], closes: Moment.epoch() }
  expect rebill.rebill(tariffs(), in_time, reported).net == 41

  closed = rebill.rebill(tariffs(), Quote { ..in_time, closes: Moment.epoch() - 1us }, reported)
  expect closed.net == 0
  expect closed.audit.uncited.map(entry => entry.reason) == [rebill.Reason.late]
}
