import ./samples { cube, inches, sample_tariff }

const list_price = Terms { fuel_percent: 0 }

fn load_of(pounds: PalletWeight, size: Dimensions = cube(), services: [Text] = []) -> Load {
  Load {
    zone: "near",
    pallets: Map.of_pairs([("p", Pallet { pounds, inches: size })]),
    services: Set.of(services),
  }
}

test "every line of an invoice" {
  terms = Terms { discount_percent: 25, fuel_percent: 20 }
  size = inches(40, 100, 30)
  expect price(sample_tariff(), terms, load_of(450, size, ["residential", "liftgate"])) == Invoice {
    zone: "near",
    pallets: [ClassedPallet { id: "p", pounds: 450, inches: size, class: "100" }],
    pounds: 450,
    bracket_from: 500,
    linehaul: 150,
    fuel: 30,
    overlength: 90,
    services: [
      ServiceCharge { service: "liftgate", charge: 22.50 },
      ServiceCharge { service: "residential", charge: 35 },
    ],
    total: 327.50,
  }
}

test "the minimum charge isn't discounted, and fuel is charged on it" {
  invoice = price(sample_tariff(), Terms { discount_percent: 50, fuel_percent: 10 }, load_of(60))
  expect (invoice.linehaul, invoice.fuel) == (50, 5)
}

fn liftgate(pounds: PalletWeight) -> Dollars {
  price(sample_tariff(), list_price, load_of(pounds, services: ["liftgate"])).services[0].charge
}

test liftgate {
  100    => 20
  500.09 => 25
  500.10 => 25.01
  5000   => 60
}

test "a zone or a service that the tariff lacks isn't priced" {
  expect price(sample_tariff(), list_price, Load { ..load_of(1), zone: "moon" }) fails :zone("moon")
  expect price(sample_tariff(), list_price, load_of(1, services: ["crane"])) fails :service("crane")
}

test "the heaviest shipment at the highest prices is exact" {
  var dearest = sample_tariff()
  dearest.zones["near"].brackets[2].rates["70"] = 100_000
  var pallets = Map<Text, Pallet>()
  for n in 0..max_pallets { pallets["{n}"] = Pallet { pounds: 100_000, inches: cube() } }
  invoice = price(dearest, Terms { fuel_percent: 100 }, Load { zone: "near", pallets })
  expect invoice.total == 2_000_000_000_000
}
