// Compares the library with a slow model that's written from SPEC.md and NOTES.md, and calls none
// of its code. The world is small, so that readings often conflict, tie and share an id.
// Every quantity is a count of hundredths, so 383_99 is 383.99 pounds.
import random
import ./adjustment { Hold }
import ./audit { Reason }
import ./batch { rebill_all }
import ./due { whats_due }
import ./events { Event, Reading }
import ./invoice { Load, Pallet, Terms }
import ./ledger { Drop, LedgerLine, Posting }
import ./quote { Quote }
import ./samples
import ./tariff { DensityClass, Tariffs }
import ./units { Dimensions, Dollars, Inches, Name, Percentage, Pounds, PoundsPerCubicFoot }

type Two = Int where 0 <= it <= 1
type Few = Int where 0 <= it <= 3
type BasisPoints = Int where 0 <= it <= 100_00
type RateCents = Int where 0 <= it <= 20_000

// These are on both sides of the tolerances, classes, brackets and overlength tiers.
table Weight | pounds: Int {
  w100       | 100_00
  w383       | 383_00
  under_384  | 383_99
  w384       | 384_00
  w394       | 394_00
  w400       | 400_00
  w600       | 600_00
  w612       | 612_00
  over_612   | 612_01
  w613       | 613_00
  under_672  | 671_99
  w672       | 672_00
  w960       | 960_00
}

table Shape   | length: Int | width: Int | height: Int {
  cube        | 48_00       | 48_00      | 48_00
  near_cube   | 49_00       | 47_00      | 49_00
  barely_tall | 48_00       | 48_00      | 49_01
  tall        | 48_00       | 48_00      | 50_00
  standard    | 48_00       | 40_00      | 30_00
  turned      | 40_00       | 48_00      | 30_00
  nearly_long | 95_99       | 24_50      | 48_00
  long        | 24_00       | 96_00      | 48_00
  longer      | 150_00      | 20_00      | 20_00
}

// The densities at which the second and third classes start.
table Densities | second: Int | third: Int {
  whole         | 6_00        | 15_00
  halves        | 10_50       | 22_50
  close         | 9_57        | 13_50
}

type Extra = liftgate | residential

// No pallet has these weights or heights.
table Impossible | number: Str {
  zero           | "0"
  negative       | "-5"
  huge           | "1e30"
}

type Seen =
  | weight(Two, Weight)
  | shape(Two, Shape)
  | is_far(Bool)
  | extra(Extra, Bool)
  | stray(Weight)  // a pallet that isn't in the quote
  | impossible_weight(Two, Impossible)
  | impossible_shape(Two, Impossible)
  | impossible_stray(Impossible)

type Device = d0 | d1 | d2

data Report { shipment: Two, id: Few, device: Device, certified: Bool, minute: Two, seen: Seen }
data Retraction { shipment: Two, id: Few, device: Device? }
data Facts { weights: [Weight; 2], shapes: [Shape; 2], is_far: Bool, extras: [Bool; 2] }

// The minute at which each shipment's quote closes. That's before, at or after each report's.
type Closing = Int where -1 <= it <= 1
type Closings = [Closing?; 2]

data Deal {
  near_rates: [[RateCents; 3]; 3],  // by bracket and then class. They needn't fall as either rises.
  near_minimum: RateCents,
  densities: Densities,
  discount: BasisPoints,
  fuel: BasisPoints,
}

const class_names = ["250", "100", "70"]
const bracket_minimums = [0, 500_00, 1000_00]
const far_rates = [[200_00, 100_00, 80_00], [190_00, 95_00, 75_00], [70_00, 35_00, 25_00]]

// From ten-thousandths of a cent.
fn rounded(exact: Int) -> Int {
  exact / 10_000 + if exact % 10_000 >= 5000 { 1 } else { 0 }
}

fn volume(shape: Shape) -> Int { shape.length * shape.width * shape.height }

fn model_cents(deal: Deal, facts: Facts) -> Int {
  pounds = facts.weights[0].pounds + facts.weights[1].pounds
  classes = [0, 1].map(p => {
    density = facts.weights[p].pounds * (12_00 * 12_00 * 12_00) / volume(facts.shapes[p])
    [deal.densities.second, deal.densities.third].count(start => density >= start)
  })

  var cheapest = Int.max_value()
  for b in 0..3 {
    if b < 2 and pounds >= bracket_minimums[b + 1] { continue }
    rates =
      classes.map(c => if facts.is_far { far_rates[b][c] } else { Int(deal.near_rates[b][c]) })

    // Try the missing pounds on each pallet.
    for padded in 0..2 {
      missing = max(bracket_minimums[b] - pounds, 0)
      cost = [0, 1].sum(
        p => (facts.weights[p].pounds + if p == padded { missing } else { 0 }) * rates[p]
      )
      cheapest = min(cheapest, rounded(cost))
    }
  }

  minimum = if facts.is_far { 0 } else { Int(deal.near_minimum) }
  linehaul = max(rounded(cheapest * (100_00 - deal.discount)), minimum)
  overlength = if facts.shapes.has(:longer) {
    150_00
  } else if facts.shapes.has(:long) {
    90_00
  } else {
    0
  }

  liftgate = if facts.extras[Int(Extra.liftgate)] {
    rounded(pounds * 5_00).clamp(20_00, 60_00)
  } else {
    0
  }

  residential = if facts.extras[Int(Extra.residential)] { 35_00 } else { 0 }
  linehaul + rounded(linehaul * deal.fuel) + overlength + liftgate + residential
}

fn subject(seen: Seen) -> Text {
  match seen {
    :weight(p, _) | :impossible_weight(p, _) => "weight {p}"
    :shape(p, _) | :impossible_shape(p, _) => "shape {p}"
    :is_far(_) => "zone"
    :extra(extra, _) => extra.name
    :stray(_) | :impossible_stray(_) => "stray"
  }
}

// The report that sorts first governs.
fn precedence(report: Report) -> (Bool, Int, Int, Int, Int, Int) {
  (amount, last_resort) = match report.seen {
    :weight(_, weight) | :stray(weight) => (weight.pounds, 0)
    :shape(_, shape) => (volume(shape), shape.length)
    :is_far(is_far) => (0, if is_far { 0 } else { 1 })
    :extra(_, provided) => (if provided { 1 } else { 0 }, 0)
    :impossible_weight(_, _) | :impossible_shape(_, _) | :impossible_stray(_) =>
      (Int.min_value(), 0)
  }

  (not report.certified, -report.minute, amount, report.id, Int(report.device), last_resort)
}

fn is_close(a: Shape, b: Shape) -> Bool {
  [[b.length, b.width], [b.width, b.length]].any(sides => {
    [a.length - sides[0], a.width - sides[1], a.height - b.height].all(gap => gap.abs() <= 1_00)
  })
}

// The reports that have to be withdrawn by device before anything is billed.
fn in_doubt(reports: [Report], retractions: [Retraction]) -> List<Report> {
  reports.filter(report => {
    named = retractions.filter(gone => gone.id == report.id).map(gone => gone.device)
    users = Set.of(reports.filter(other => other.id == report.id).map(other => other.device))
    named.has(none) and users.size >= 2 and not named.has(report.device)
  })
}

fn takes(gone: Retraction, report: Report) -> Bool {
  gone.id == report.id and (gone.device else report.device) == report.device
}

// The facts to bill on, what became of each report, as in "outranked", and the impossible reports
// that govern.
fn model_facts(
  declared: Facts,
  closes: Closing?,
  reports: [Report],
  retractions: [Retraction],
) -> (Facts, Map<Report, Text>, List<Report>) {
  var facts = declared, fates = Map<Report, Text>()
  var settled = List<Text>(), certified_late = List<Text>(), impossible = List<Report>()
  for report in Set.of(reports).keys().sorted_by(precedence) {
    if retractions.any(gone => takes(gone, report)) {
      fates[report] = "withdrawn"
      continue
    }

    if closes is some(minute) and report.minute > minute {
      fates[report] = "late"
      if report.certified { certified_late.push(subject(report.seen)) }
      continue
    }

    if report.seen is :stray(_) | :impossible_stray(_) {
      fates[report] = "unknown_pallet"
      continue
    }

    if settled.has(subject(report.seen))
        or (not report.certified and certified_late.has(subject(report.seen))) {
      fates[report] = "outranked"
      continue
    }

    settled.push(subject(report.seen))
    before = facts
    match report.seen {
      :weight(p, weight) => {
        gap = (weight.pounds - declared.weights[p].pounds).abs()
        if gap > 10_00 and gap * 50 > declared.weights[p].pounds { facts.weights[p] = weight }
      }
      :shape(p, shape) => if not is_close(declared.shapes[p], shape) { facts.shapes[p] = shape }
      :is_far(is_far) => facts.is_far = is_far
      :extra(extra, provided) => facts.extras[Int(extra)] = provided
      :impossible_weight(_, _) | :impossible_shape(_, _) => impossible.push(report)
      :stray(_) | :impossible_stray(_) => {}
    }

    fates[report] = if facts == before { "agrees_with_quote" } else { "cited" }
  }

  (facts, fates, impossible)
}

data Dropped { report: Report, reason: Text, winner: Report? }
data Posted { cents: Int, cites: List<Report>, drops: List<Dropped> }

// The reports that were posted, and that these events lack or don't withdraw again.
fn model_missing(posted: [Posted], reports: [Report], retractions: [Retraction]) -> List<Report> {
  drops = posted.flat_map(posting => posting.drops)
  named = posted.flat_map(posting => posting.cites)
    + drops.map(drop => drop.report)
    + drops.filter_map(drop => drop.winner)
  withdrawn = drops.filter(drop => drop.reason == "withdrawn").map(drop => drop.report)
  named.filter(report => not reports.has(report))
    + withdrawn.filter(report => not retractions.any(gone => takes(gone, report)))
}

// `net` is the shipment's one adjustment, in cents.
fn model_posting(posted: [Posted], net: Int, fates: Map<Report, Text>) -> Posted? {
  cents = net - posted.sum(posting => posting.cents)
  if cents == 0 { return none }

  cites = fates.keys().filter(report => fates[report] == "cited")
  before = posted.last()?.cites else []
  drops = before.filter(report => not cites.has(report)).map(report => {
    // The fates are in order of precedence.
    rivals = fates.keys().filter(other => subject(other.seen) == subject(report.seen))
    winner = rivals.first_where(other => fates[other] is "cited" | "agrees_with_quote")
      else rivals.first_where(other => fates[other] == "late")
    reason = fates[report]
    Dropped { report, reason, winner: if reason == "outranked" { winner } else { none } }
  })

  Posted { cents, cites, drops }
}

// The rest turns the model's world into the library's inputs.

fn dimensions(shape: Shape) -> Dimensions {
  samples.inches(Inches.units(shape.length), Inches.units(shape.width), Inches.units(shape.height))
}

fn zone_name(is_far: Bool) -> Text {
  if is_far { "far" } else { "near" }
}

fn tariffs_for(deal: Deal) -> Tariffs {
  var rates = samples.sample_tariff()
  rates.classes = [
    rates.classes[0],
    DensityClass { name: "100", from_density: PoundsPerCubicFoot.units(deal.densities.second) },
    DensityClass { name: "70", from_density: PoundsPerCubicFoot.units(deal.densities.third) },
  ]
  rates.zones["near"].minimum_charge = Dollars.units(deal.near_minimum)
  for b in 0..3 {
    for c in 0..3 {
      rates.zones["near"].brackets[b].rates[class_names[c]] = Dollars.units(deal.near_rates[b][c])
    }
  }

  Map.of_pairs([("t", rates)])
}

fn quote_for(shipment: Int, deal: Deal, facts: Facts, closes: Closing?) -> Quote {
  pallets = Map.of([0, 1], p => {
    (
      Name("p{p}"),
      Pallet { pounds: Pounds.units(facts.weights[p].pounds), inches: dimensions(facts.shapes[p]) },
    )
  })

  var services = Set<Name>()
  for extra in Extra.all {
    if facts.extras[Int(extra)] { services.add(extra.name) }
  }

  Quote {
    shipment: "s{shipment}",
    tariff: "t",
    terms: Terms {
      discount_percent: Percentage.units(deal.discount),
      fuel_percent: Percentage.units(deal.fuel),
    },
    declared: Load { zone: zone_name(facts.is_far), pallets, services },
    total: Dollars.units(model_cents(deal, facts)),
    closes: closes.map(minute => samples.at(minute)),
  }
}

fn event_for(report: Report) -> Event { :reading(reading_for(report)) }

fn reading_for(report: Report) -> Reading {
  finding = match report.seen {
    :weight(p, weight) => samples.weight("p{p}", Pounds.units(weight.pounds))
    :shape(p, shape) => samples.size("p{p}", dimensions(shape))
    :is_far(is_far) => samples.zone(zone_name(is_far))
    :extra(extra, provided) => samples.service(extra.name, provided)
    :stray(weight) => samples.weight("stray", Pounds.units(weight.pounds))
    :impossible_weight(p, pounds) => samples.sent_weight("p{p}", pounds.number)
    :impossible_shape(p, height) => samples.sent_height("p{p}", height.number)
    :impossible_stray(pounds) => samples.sent_weight("stray", pounds.number)
  }

  Reading {
    shipment: "s{report.shipment}",
    id: "r{report.id}",
    device: report.device.name,
    certified: report.certified,
    at: Moment.epoch() + 1m * report.minute,
    finding,
  }
}

fn withdrawal_for(gone: Retraction) -> Event {
  if gone.device is some(device) {
    samples.withdrawal_for(device.name, "r{gone.id}", "s{gone.shipment}")
  } else {
    samples.withdrawal("r{gone.id}", "s{gone.shipment}")
  }
}

// All that a run is given, in the model's terms.
data World {
  deal: Deal,
  declared: [Facts; 2],
  closes: Closings = [none, none],
  reports: List<Report> = [],
  retractions: List<Retraction> = [],
}

fn World.quotes(self) -> List<Quote> {
  [0, 1].map(s => quote_for(s, @deal, @declared[s], @closes[s]))
}

fn World.events(self) -> List<Event> { @reports.map(event_for) + @retractions.map(withdrawal_for) }

// One shipment's events, and what the model makes of them.
data Verdict {
  reports: List<Report>,
  retractions: List<Retraction>,
  holds: List<(Hold, Report)>,  // every reason that's true, and the report to withdraw for it
  fates: Map<Report, Text>,
  billed_cents: Int,
  net_cents: Int,
}

fn World.verdict(self, s: Two) -> Verdict {
  reports = @reports.filter(report => report.shipment == s)
  retractions = @retractions.filter(gone => gone.shipment == s)
  (facts, fates, impossible) = model_facts(@declared[s], @closes[s], reports, retractions)
  holds = in_doubt(reports, retractions)
      .map(report => (Hold.unclear_withdrawal("r{report.id}"), report))
    + impossible.map(report => (Hold.impossible_reading("r{report.id}"), report))
  billed_cents = model_cents(@deal, facts)
  net_cents = billed_cents - model_cents(@deal, @declared[s])
  Verdict { reports, retractions, holds, fates, billed_cents, net_cents }
}

// Returns the withdrawals that a clerk would send to clear up the holds.
fn check_run(world: World, seed: u32) -> List<Retraction> {
  var rng = random.new(seed)
  var reported = world.events()
  reported += reported.filter(_ => rng.below(2) == 0)
  rng.shuffle(edit reported)

  outcomes = rebill_all(tariffs_for(world.deal), world.quotes(), reported)
  expect outcomes.size == 2
  var remedies = List<Retraction>()
  for s in 0..2 {
    Verdict { reports, retractions, holds, fates, billed_cents, net_cents } = world.verdict(s)
    if not holds.is_empty() {
      expect outcomes[s] is :held(held) and holds.any(((hold, _)) => hold == held.reason)
      remedies += holds.map(((_, report)) => Retraction {
        shipment: s,
        id: report.id,
        device: report.device,
      })

      continue
    }

    :adjustment(found) = outcomes[s] else panic("shipment {s} was held")
    expect found.billed.total.units == billed_cents
    expect found.net.units == net_cents

    cited = found.cited.map(reading => "{reading.id} {reading.device} cited")
    uncited =
      found.audit.uncited.map(entry => "{entry.reading.id} {entry.reading.device} {entry.reason}")
    expect (cited + uncited).sorted()
      == fates.map((report, fate) => "r{report.id} {report.device} {fate}").sorted()

    unmatched = retractions.filter(gone => not reports.any(report => takes(gone, report)))
    pointed_out = found.audit.unmatched_withdrawals.map(id => "{id} any")
      + found.audit.unmatched_device_withdrawals.map(named => "{named.id} {named.device}")
    expect pointed_out.sorted()
      == Set.of(unmatched)
        .map(gone => "r{gone.id} {gone.device.map(d => d.name) else "any"}")
        .sorted()
  }

  remedies
}

type Retractions = List<Retraction> where it.size <= 6

test "shuffled and repeated events are billed or held as the model says" (
  deal: Deal,
  declared: [Facts; 2],
  closes: Closings,
  reports: List<Report>,
  retractions: Retractions,
  seed: u32,
) {
  // The holds are cleared up in turn, so that every case ends with two bills to compare.
  var world = World { deal, declared, closes, reports, retractions }
  loop {
    remedies = check_run(world, seed)
    if remedies.is_empty() { break }
    world.retractions += remedies
  }
}

// The library's ledger, and the model's postings for each shipment.
data Books { lines: List<LedgerLine> = [], posted: [List<Posted>; 2] = [[], []] }

fn drop_for(dropped: Dropped) -> Drop {
  Drop {
    reason: Reason.from_name(dropped.reason) else panic("it isn't cited"),
    reading: reading_for(dropped.report),
    governing: dropped.winner.map(reading_for),
  }
}

// Does a day's run, and appends its output to a ledger that's shuffled and has repeats.
fn check_day(edit books: Books, world: World, edit rng: random.Rng) {
  dues = whats_due(tariffs_for(world.deal), world.quotes(), world.events(), books.lines)
  expect dues.size == 2
  for s in 0..2 {
    verdict = world.verdict(s)
    holds = verdict.holds.map(((hold, _)) => hold)
      + model_missing(books.posted[s], verdict.reports, verdict.retractions)
        .map(report => Hold.missing_event("r{report.id}"))
    if not holds.is_empty() {
      expect dues[s] is :held(held) and holds.has(held.reason)
      continue
    }

    cents = verdict.billed_cents
    expected = model_posting(books.posted[s], verdict.net_cents, verdict.fates) else {
      expect dues[s] is :nothing(shipment, _) and shipment == "s{s}"
      continue
    }

    books.posted[s].push(expected)
    :post(found, billed, _) = dues[s] else panic("shipment {s} got no posting")
    expect (found.shipment, found.number) == ("s{s}", books.posted[s].size)
    expect (found.amount.units, found.from.units, found.to.units, billed.total.units)
      == (expected.cents, cents - expected.cents, cents, cents)
    expect Set.of(found.cites) == Set.of(expected.cites.map(reading_for))
    expect Set.of(found.drops) == Set.of(expected.drops.map(drop_for))
    expect (found.cites.size, found.drops.size) == (expected.cites.size, expected.drops.size)
  }

  output = dues.filter_map(due => due.ledger_line())
  books.lines += output + output.filter(_ => rng.below(2) == 0)
  rng.shuffle(edit books.lines)
}

// On some days, the quotes' closing times are added, moved or removed.
data Day { reports: List<Report>, retractions: Retractions, closes: Closings? }
  where reports.size <= 8

type Days = List<Day> where it.size <= 5

test "each day's postings and holds are what the model says, even if a run lacks events" (
  deal: Deal,
  declared: [Facts; 2],
  days: Days,
  seed: u32,
) {
  var books = Books {}, world = World { deal, declared }, rng = random.new(seed)
  for day in days {
    world.closes = day.closes else world.closes
    world.reports += day.reports
    world.retractions += day.retractions
    loop {
      check_day(edit books, world, edit rng)
      remedies = check_run(world, seed)
      if remedies.is_empty() { break }
      world.retractions += remedies
    }

    reports = world.reports.filter(_ => rng.below(4) > 0)
    retractions = world.retractions.filter(_ => rng.below(4) > 0)
    check_day(edit books, World { ..world, reports, retractions }, edit rng)
  }

  // A random choice seldom leaves out just one event.
  for lost in world.reports {
    var trial = copy books
    reports = world.reports.filter(report => report != lost)
    check_day(edit trial, World { ..world, reports }, edit rng)
  }

  for lost in world.retractions {
    var trial = copy books
    retractions = world.retractions.filter(gone => gone != lost)
    check_day(edit trial, World { ..world, retractions }, edit rng)
  }
}
