import ./samples { cube, inches, sample_tariff }

const list_price = Terms { fuel_percent: 0 }

fn load_of(pounds: PalletWeight, size: Dimensions = cube(), services: [Name] = []) -> Load {
  Load {
    zone: "near",
    pallets: Map.of_pairs([("p", Pallet { pounds, inches: size })]),
    services: Set.of(services),
  }
}

test "every line of an invoice" {
  terms = Terms { discount_percent: 25, fuel_percent: 20 }
  size = inches(40, 100, 30)
  expect price(sample_tariff(), terms, load_of(450, size, ["residential", "liftgate"])) == Invoice {
    zone: "near",
    pallets: [ClassedPallet { id: "p", pounds: 450, inches: size, class: "100" }],
    pounds: 450,
    bracket_from: 500,
    linehaul: 150,
    fuel: 30,
    overlength: 90,
    services: [
      ServiceCharge { service: "liftgate", charge: 22.50 },
      ServiceCharge { service: "residential", charge: 35 },
    ],
    total: 327.50,
  }
}

test "the minimum charge isn't discounted, and fuel is charged on it" {
  invoice = price(sample_tariff(), Terms { discount_percent: 50, fuel_percent: 10 }, load_of(60))
  expect (invoice.linehaul, invoice.fuel) == (50, 5)
}

// The linehaul and the fuel for a pallet of class 100, which lists at $40 for 100 lb.
fn carriage(pounds: PalletWeight, discount: Percent, fuel: Percent) -> (Dollars, Dollars) {
  terms = Terms { discount_percent: discount, fuel_percent: fuel }
  invoice = price(sample_tariff(), terms, load_of(pounds))
  (invoice.linehaul, invoice.fuel)
}

test carriage {
  600, 62.5, 0    => (90, 0)
  600, 0, 28.35   => (240, 68.04)
  600, 0.01, 0.01 => (239.98, 0.02)
  600, 100, 100   => (50, 50)
  600.1, 62.5, 25 => (90.02, 22.51)  // 90.015 and 22.505 round up.
  600.02, 50, 0   => (120.01, 0)     // 240.008 is rounded before it's halved.
}

fn liftgate(pounds: PalletWeight) -> Dollars {
  price(sample_tariff(), list_price, load_of(pounds, services: ["liftgate"])).services[0].charge
}

test liftgate {
  100    => 20
  500.09 => 25
  500.10 => 25.01
  5000   => 60
}

test "a zone or a service that the tariff lacks isn't priced" {
  expect price(sample_tariff(), list_price, Load { ..load_of(1), zone: "moon" }) fails :zone("moon")
  expect price(sample_tariff(), list_price, load_of(1, services: ["crane"])) fails :service("crane")
}

test "the heaviest shipment at the highest prices is exact" {
  var dearest = sample_tariff()
  dearest.zones["near"].brackets[2].rates["70"] = 100_000
  var pallets = Map<Name, Pallet>()
  for n in 0..max_pallets { pallets["{n}"] = Pallet { pounds: 100_000, inches: cube() } }
  invoice = price(dearest, Terms { fuel_percent: 100 }, Load { zone: "near", pallets })
  expect invoice.total == 2_000_000_000_000
}
