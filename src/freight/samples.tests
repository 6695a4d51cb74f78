// A small rate table, with round numbers that are easy to check by hand, and short ways to write
// events.
import json
import ./events { Destination, Event, Finding, Reading, Scan, ServiceUse, Weighing, Withdrawal }
import ./invoice { Load, Pallet, Terms }
import ./quote { Quote }
import ./tariff { Tariff, Tariffs }
import ./units { Dimensions, Name, PalletWeight, Side }

pub const tariff_json: Str = `
  {
    "tolerance": {"pounds": 10, "percent": 2, "inches": 1},
    "classes": [
      {"name": "250", "from_density": 0},
      {"name": "100", "from_density": 6},
      {"name": "70", "from_density": 15}
    ],
    "zones": {
      "near": {"minimum_charge": 50, "brackets": [
        {"from_pounds": 0, "rates": {"250": 100, "100": 50, "70": 40}},
        {"from_pounds": 500, "rates": {"250": 80, "100": 40, "70": 30}},
        {"from_pounds": 1000, "rates": {"250": 60, "100": 30, "70": 20}}
      ]},
      "far": {"brackets": [
        {"from_pounds": 0, "rates": {"250": 200, "100": 100, "70": 80}},
        {"from_pounds": 500, "rates": {"250": 190, "100": 95, "70": 75}},
        {"from_pounds": 1000, "rates": {"250": 70, "100": 35, "70": 25}}
      ]}
    },
    "services": {
      "liftgate": {"per_hundredweight": 5, "minimum": 20, "maximum": 60},
      "residential": {"minimum": 35}
    },
    "overlength": [{"from_inches": 96, "charge": 90}, {"from_inches": 144, "charge": 150}]
  }
  `

pub fn sample_tariff() -> Tariff { json.decode_strict<Tariff>(tariff_json) }

pub fn sample_tariffs() -> Tariffs { Map.of_pairs([("t", sample_tariff())]) }

pub fn inches(length: Side, width: Side, height: Side) -> Dimensions {
  Dimensions { length, width, height }
}

// 64 cubic feet, so it's class 100 from 384 pounds, and class 70 from 960.
pub fn cube() -> Dimensions { inches(48, 48, 48) }

// Two pallets of class 100, which come to $280 of linehaul and $35 for a residential delivery.
pub fn sample_load() -> Load {
  p = Pallet { pounds: 400, inches: cube() }
  q = Pallet { pounds: 300, inches: inches(48, 48, 36) }
  Load {
    zone: "near",
    pallets: Map.of_pairs([("p", p), ("q", q)]),
    services: Set.of(["residential"]),
  }
}

pub fn sample_quote(shipment: Name = "S") -> Quote {
  Quote {
    shipment,
    tariff: "t",
    terms: Terms { fuel_percent: 10 },
    declared: sample_load(),
    total: 343,
  }
}

pub fn weight(pallet: Name, pounds: PalletWeight) -> Finding {
  :weight(Weighing { pallet, pounds })
}

pub fn size(pallet: Name, sides: Dimensions) -> Finding {
  :dimensions(Scan { pallet, inches: sides })
}

// These take any number, as a device may send.
pub fn sent_weight(pallet: Name, pounds: Str) -> Finding {
  json.decode_strict<Finding>("\{\"of\":\"weight\",\"pallet\":\"{pallet}\",\"pounds\":{pounds}}")
}

pub fn sent_height(pallet: Name, height: Str) -> Finding {
  sides = "\{\"length\":48,\"width\":40,\"height\":{height}}"
  json.decode_strict<Finding>("\{\"of\":\"dimensions\",\"pallet\":\"{pallet}\",\"inches\":{sides}}")
}

pub fn zone(name: Name) -> Finding { :zone(Destination { zone: name }) }

pub fn service(name: Name, provided: Bool) -> Finding {
  :service(ServiceUse { service: name, provided })
}

pub fn certified(id: Name, minute: Int, finding: Finding, shipment: Name = "S") -> Event {
  :reading(Reading { shipment, id, device: "dock", certified: true, at: at(minute), finding })
}

pub fn uncertified(id: Name, minute: Int, finding: Finding, shipment: Name = "S") -> Event {
  :reading(Reading { shipment, id, device: "forklift", certified: false, at: at(minute), finding })
}

pub fn withdrawal(id: Name, shipment: Name = "S") -> Event {
  :withdrawal(Withdrawal { shipment, id })
}

pub fn withdrawal_for(device: Name, id: Name, shipment: Name = "S") -> Event {
  :withdrawal(Withdrawal { shipment, id, device })
}

pub fn at(minute: Int) -> Moment { Moment.epoch() + 1m * minute }
