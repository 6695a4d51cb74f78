import ./samples { certified, sample_quote, sample_tariffs, weight, withdrawal, zone }

fn outcomes(quotes: [Quote], reported: [Event]) -> List<Text> {
  rebill_all(sample_tariffs(), quotes, reported).map(outcome => match outcome {
    :adjustment(adjustment) => "{adjustment.shipment} {adjustment.net}"
    :held(held) => "{held.shipment} {held.reason}"
  })
}

test "nothing comes of nothing" { expect outcomes([], []).is_empty() }

test "each shipment is billed on its own events" {
  reported = [
    certified("a", 1, weight("p", 430), shipment: "B"),
    certified("a", 1, weight("q", 288), shipment: "A"),
    withdrawal("a", shipment: "C"),
  ]
  expect outcomes([sample_quote("C"), sample_quote("B"), sample_quote("A")], reported)
    == ["A -5.28", "B 13.20", "C 0.00"]
}

test "a repeated quote is billed once, and conflicting ones not at all" {
  reported = [certified("a", 1, weight("p", 430))]
  expect outcomes([sample_quote(), sample_quote()], reported) == ["S 13.20"]
  expect outcomes([sample_quote(), Quote { ..sample_quote(), total: none }], reported)
    == ["S conflicting_quotes"]
}

test "a held shipment doesn't hold up the others" {
  reported = [certified("a", 1, zone("moon"), shipment: "A"), withdrawal("a", shipment: "B")]
  expect outcomes([sample_quote("A"), sample_quote("C")], reported)
    == [`A unknown_zone("moon")`, "B no_quote", "C 0.00"]
}
