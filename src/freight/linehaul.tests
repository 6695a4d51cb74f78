import ./samples { cube, sample_tariff }

// The bracket and the cents for pallets of these classes and weights.
fn rated(zone: Str, pallets: [(Str, PalletWeight)]) -> (Pounds, Int) {
  classed =
    pallets.map(((class, pounds)) => ClassedPallet { id: "p", pounds, inches: cube(), class })
  linehaul = cheapest(sample_tariff().zones[zone].brackets, classed)
  (linehaul.bracket_from, linehaul.amount / units_per_cent)
}

test "a bracket starts exactly at its minimum, and goes by the whole shipment" {
  expect rated("near", [("100", 300)]) == (0, 150_00)
  expect rated("near", [("100", 500)]) == (500, 200_00)
  expect rated("near", [("100", 300), ("70", 300)]) == (500, 210_00)
  expect rated("near", [("100", 5000)]) == (1000, 1500_00)
}

test "the next bracket's minimum is billed once that's cheaper" {
  expect rated("near", [("100", 400)]) == (0, 200_00)
  expect rated("near", [("100", 400.01)]) == (500, 200_00)
  expect rated("near", [("100", 499.99)]) == (500, 200_00)
}

test "the missing pounds are billed at the shipment's lowest rate" {
  expect rated("near", [("250", 200), ("70", 250)]) == (500, 160_00 + 75_00 + 15_00)
}

test "a bracket beyond the next is used if that's cheaper still" {
  expect rated("far", [("100", 400)]) == (1000, 350_00)
}
