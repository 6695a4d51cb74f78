import ./invoice { Load, Terms }
import ./samples {
  certified, inches, sample_quote, sample_tariffs, service, size, weight, withdrawal, zone,
}

fn outcomes(quotes: [Quote], reported: [Event]) -> List<Text> {
  rebill_all(sample_tariffs(), quotes, reported).map(outcome => match outcome {
    :adjustment(adjustment) => "{adjustment.shipment} {adjustment.net}"
    :held(held) => "{held.shipment} {held.reason}"
  })
}

test "nothing comes of nothing" { expect outcomes([], []).is_empty() }

test "each shipment is billed on its own events" {
  reported = [
    certified("a", 1, weight("p", 430), shipment: "B"),
    certified("a", 1, weight("q", 288), shipment: "A"),
    withdrawal("a", shipment: "C"),
  ]
  expect outcomes([sample_quote("C"), sample_quote("B"), sample_quote("A")], reported)
    == ["A -5.28", "B 13.20", "C 0.00"]
}

test "a repeated quote is billed once, and conflicting ones not at all" {
  reported = [certified("a", 1, weight("p", 430))]
  expect outcomes([sample_quote(), sample_quote()], reported) == ["S 13.20"]
  expect outcomes([sample_quote(), Quote { ..sample_quote(), total: none }], reported)
    == ["S conflicting_quotes"]
}

test "a quote that differs is seen wherever it comes, and whatever differs" {
  usual = sample_quote()
  var quotes: List<Quote> = [usual, sample_quote("T"), usual, usual]
  quotes.insert(
    each(0..=4),
    each(
      Quote { ..usual, tariff: "u" },
      Quote { ..usual, terms: Terms { fuel_percent: 10.01 } },
      Quote { ..usual, declared: Load { ..usual.declared, zone: "far" } },
      Quote { ..usual, total: 343.01 },
    ),
  )
  expect outcomes(quotes, []) == ["S conflicting_quotes", "T 0.00"]
}

test "every kind of event reaches its shipment" {
  expect outcomes([sample_quote()], [certified("a", 1, size("p", inches(48, 48, 60)))])
    == ["S 154.00"]
  expect outcomes([sample_quote()], [certified("a", 1, zone("far"))]) == ["S 77.00"]
  expect outcomes([sample_quote()], [certified("a", 1, service("liftgate", true))]) == ["S 35.00"]

  not_residential = certified("a", 1, service("residential", false))
  expect outcomes([sample_quote()], [not_residential]) == ["S -35.00"]
  expect outcomes([sample_quote()], [not_residential, withdrawal("a")]) == ["S 0.00"]
}

test "a held shipment doesn't hold up the others" {
  reported = [certified("a", 1, zone("moon"), shipment: "A"), withdrawal("a", shipment: "B")]
  expect outcomes([sample_quote("A"), sample_quote("C")], reported)
    == [`A unknown_zone("moon")`, "B no_quote", "C 0.00"]
}
