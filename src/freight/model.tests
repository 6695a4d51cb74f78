// Compares the library with a slow model that's written from SPEC.md and NOTES.md, and calls none
// of its code. The world is small, so that readings often conflict, tie and share an id.
import random
import ./adjustment { Quote }
import ./batch { rebill_all }
import ./events { Event }
import ./invoice { Load, Pallet, Terms }
import ./samples
import ./tariff { Tariffs }
import ./units { Dimensions, Dollars, Inches, Percentage, Pounds }

type Two = Int where 0 <= it <= 1
type Few = Int where 0 <= it <= 3
type WholePercent = Int where 0 <= it <= 100
type RateCents = Int where 0 <= it <= 20_000

// These are on both sides of the sample tariff's tolerances, classes and brackets.
table Weight | pounds: Int {
  w100       | 100
  w383       | 383
  w384       | 384
  w394       | 394
  w400       | 400
  w600       | 600
  w612       | 612
  w613       | 613
  w960       | 960
}

table Shape | length: Int | width: Int | height: Int {
  cube      | 48          | 48         | 48
  near_cube | 49          | 47         | 49
  tall      | 48          | 48         | 50
  standard  | 48          | 40         | 30
  turned    | 40          | 48         | 30
  long      | 24          | 96         | 48
  longer    | 150         | 20         | 20
}

type Seen = weight(Two, Weight) | shape(Two, Shape) | is_far(Bool) | liftgate(Bool)

data Report { shipment: Two, id: Few, certified: Bool, minute: Two, seen: Seen }
data Retraction { shipment: Two, id: Few }
data Facts { weights: [Weight; 2], shapes: [Shape; 2], is_far: Bool, liftgate: Bool }

// The near zone's rates are by bracket and then class, and needn't fall as either rises.
data Deal { near_rates: [[RateCents; 3]; 3], discount: WholePercent, fuel: WholePercent }

const class_names = ["250", "100", "70"]
const bracket_minimums = [0, 500, 1000]
const far_rates = [[200_00, 100_00, 80_00], [190_00, 95_00, 75_00], [70_00, 35_00, 25_00]]

fn rounded(hundredths: Int) -> Int {
  hundredths / 100 + if hundredths % 100 >= 50 { 1 } else { 0 }
}

fn cubic_inches(shape: Shape) -> Int { shape.length * shape.width * shape.height }

fn model_cents(deal: Deal, facts: Facts) -> Int {
  pounds = facts.weights[0].pounds + facts.weights[1].pounds
  classes = [0, 1].map(p => {
    density = facts.weights[p].pounds * 1728 / cubic_inches(facts.shapes[p])
    if density >= 15 { 2 } else if density >= 6 { 1 } else { 0 }
  })

  var cheapest = Int.max_value()
  for b in 0..3 {
    if b < 2 and pounds >= bracket_minimums[b + 1] { continue }
    rates =
      classes.map(c => if facts.is_far { far_rates[b][c] } else { Int(deal.near_rates[b][c]) })

    // Try the missing pounds on each pallet.
    for padded in 0..2 {
      missing = max(bracket_minimums[b] - pounds, 0)
      cost = [0, 1].sum(
        p => (facts.weights[p].pounds + if p == padded { missing } else { 0 }) * rates[p]
      )
      cheapest = min(cheapest, rounded(cost))
    }
  }

  linehaul = max(rounded(cheapest * (100 - deal.discount)), if facts.is_far { 0 } else { 50_00 })
  overlength = if facts.shapes.has(:longer) {
    150_00
  } else if facts.shapes.has(:long) {
    90_00
  } else {
    0
  }

  liftgate = if facts.liftgate { (pounds * 5).clamp(20_00, 60_00) } else { 0 }
  linehaul + rounded(linehaul * deal.fuel) + overlength + liftgate
}

fn subject(seen: Seen) -> Text {
  match seen {
    :weight(p, _) => "weight {p}"
    :shape(p, _) => "shape {p}"
    :is_far(_) => "zone"
    :liftgate(_) => "liftgate"
  }
}

// The report that sorts first governs.
fn precedence(report: Report) -> (Bool, Int, Int, Int, Int) {
  (amount, last_resort) = match report.seen {
    :weight(_, weight) => (weight.pounds, 0)
    :shape(_, shape) => (cubic_inches(shape), shape.length)
    :is_far(is_far) => (0, if is_far { 0 } else { 1 })
    :liftgate(provided) => (if provided { 1 } else { 0 }, 0)
  }

  (not report.certified, -report.minute, amount, report.id, last_resort)
}

fn is_close(a: Shape, b: Shape) -> Bool {
  [[b.length, b.width], [b.width, b.length]].any(sides => {
    [a.length - sides[0], a.width - sides[1], a.height - b.height].all(gap => -1 <= gap <= 1)
  })
}

// The facts to bill on, and the ids of the reports that changed them.
fn model_facts(declared: Facts, standing: [Report]) -> (Facts, List<Text>) {
  var facts = declared, cited = List<Text>(), settled = List<Text>()
  for report in standing.sorted_by(precedence) {
    if settled.has(subject(report.seen)) { continue }
    settled.push(subject(report.seen))
    before = facts
    match report.seen {
      :weight(p, weight) => {
        gap = (weight.pounds - declared.weights[p].pounds).abs()
        if gap > 10 and gap * 50 > declared.weights[p].pounds { facts.weights[p] = weight }
      }
      :shape(p, shape) => if not is_close(declared.shapes[p], shape) { facts.shapes[p] = shape }
      :is_far(is_far) => facts.is_far = is_far
      :liftgate(provided) => facts.liftgate = provided
    }

    if facts != before { cited.push("r{report.id}") }
  }

  (facts, cited.sorted())
}

// The rest turns the model's world into the library's inputs.

fn dimensions(shape: Shape) -> Dimensions {
  samples.inches(Inches(shape.length), Inches(shape.width), Inches(shape.height))
}

fn zone_name(is_far: Bool) -> Text {
  if is_far { "far" } else { "near" }
}

fn tariffs_for(deal: Deal) -> Tariffs {
  var rates = samples.sample_tariff()
  for b in 0..3 {
    for c in 0..3 {
      rates.zones["near"].brackets[b].rates[class_names[c]] = Dollars.units(deal.near_rates[b][c])
    }
  }

  Map.of_pairs([("t", rates)])
}

fn quote_for(shipment: Int, deal: Deal, facts: Facts) -> Quote {
  pallets = Map.of([0, 1], p => {
    (
      "p{p}",
      Pallet { pounds: Pounds(facts.weights[p].pounds), inches: dimensions(facts.shapes[p]) },
    )
  })

  var services = Set<Text>()
  if facts.liftgate { services.add("liftgate") }
  Quote {
    shipment: "s{shipment}",
    tariff: "t",
    terms: Terms {
      discount_percent: Percentage(deal.discount),
      fuel_percent: Percentage(deal.fuel),
    },
    declared: Load { zone: zone_name(facts.is_far), pallets, services },
    total: Dollars.units(model_cents(deal, facts)),
  }
}

fn event_for(report: Report) -> Event {
  finding = match report.seen {
    :weight(p, weight) => samples.weight("p{p}", Pounds(weight.pounds))
    :shape(p, shape) => samples.size("p{p}", dimensions(shape))
    :is_far(is_far) => samples.zone(zone_name(is_far))
    :liftgate(provided) => samples.service("liftgate", provided)
  }

  if report.certified {
    samples.certified("r{report.id}", report.minute, finding, "s{report.shipment}")
  } else {
    samples.uncertified("r{report.id}", report.minute, finding, "s{report.shipment}")
  }
}

type Retractions = List<Retraction> where it.size <= 3

test "shuffled and repeated events are billed as the model says" (
  deal: Deal,
  declared: [Facts; 2],
  reports: List<Report>,
  retractions: Retractions,
  seed: u32,
) {
  var rng = random.new(seed)
  var reported = reports.map(event_for)
    + retractions.map(gone => samples.withdrawal("r{gone.id}", "s{gone.shipment}"))
  reported += reported.filter(_ => rng.below(2) == 0)
  rng.shuffle(edit reported)

  outcomes =
    rebill_all(tariffs_for(deal), [0, 1].map(s => quote_for(s, deal, declared[s])), reported)
  expect outcomes.size == 2
  for s in 0..2 {
    :adjustment(found) = outcomes[s] else panic("shipment {s} was held")
    own = reports.filter(report => report.shipment == s)
    standing = own.filter(report => not retractions.has(Retraction { shipment: s, id: report.id }))
    (facts, cited) = model_facts(declared[s], standing)
    expect found.billed.total.units == model_cents(deal, facts)
    expect found.net.units == model_cents(deal, facts) - model_cents(deal, declared[s])
    expect found.cited.map(reading => Text(reading.id)).sorted() == cited
    expect found.cited.size + found.audit.uncited.size == Set.of(own).size
  }
}
