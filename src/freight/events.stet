// What depots and drivers report about a shipment.
import json { Json }
import ./measurement { Measurement }
import ./units { Dimensions, Inches, Name, PalletWeight, Pounds }

pub type Event = reading(Reading) | withdrawal(Withdrawal)

pub Event is Json { tag = :member("type") }

pub data Reading {
  shipment: Name,
  id: Name,
  device: Name,
  certified: Bool,  // whether the device was certified when it took the reading
  at: Moment,
  finding: Finding,
}

// Takes back the shipment's readings that have this id, for good, even if they arrive later.
// Devices number their own readings, so one that names a device takes only that device's.
pub data Withdrawal { shipment: Name, id: Name, device: Name? = none }

// A sender that lost the device's name mustn't be taken to mean any device.
pub Withdrawal is Json { null_is_none = false }

// An impossible finding has no PalletWeight or Dimensions, so nothing can be priced from it.
pub type Finding =
  | weight(Weighing)
  | dimensions(Scan)
  | zone(Destination)
  | service(ServiceUse)
  | impossible_weight(ImpossibleWeighing)
  // Boxed, so that it doesn't make every event larger.
  | impossible_dimensions(Box<ImpossibleScan>)

pub data Weighing { pallet: Name, pounds: PalletWeight }
pub data Scan { pallet: Name, inches: Dimensions }
pub data Destination { zone: Name }
pub data ServiceUse { service: Name, provided: Bool }

pub type ImpossibleWeighing = SentWeighing where it.pounds.as_weight() is none
pub type ImpossibleScan = SentScan where it.inches.as_dimensions() is none

// A finding as its device sent it, which is also its JSON.
pub type SentFinding =
  | weight(SentWeighing)
  | dimensions(SentScan)
  | zone(Destination)
  | service(ServiceUse)

pub SentFinding is Json { tag = :member("of") }

pub data SentWeighing { pallet: Name, pounds: Measurement }
pub data SentScan { pallet: Name, inches: SentSides }
pub data SentSides { length: Measurement, width: Measurement, height: Measurement }

pub fn SentSides.as_dimensions(self) -> Dimensions? {
  Dimensions {
    length: try @length.as_side(),
    width: try @width.as_side(),
    height: try @height.as_side(),
  }
}

pub fn Finding.from_sent(take sent: SentFinding) -> Finding {
  match take sent {
    :weight(weighing) => {
      pounds = weighing.pounds.as_weight() else return :impossible_weight(weighing)
      :weight(Weighing { pallet: weighing.pallet, pounds })
    }
    :dimensions(scan) => {
      inches = scan.inches.as_dimensions() else return :impossible_dimensions(Box.of(scan))
      :dimensions(Scan { pallet: scan.pallet, inches })
    }
    :zone(destination) => :zone(destination)
    :service(use) => :service(use)
  }
}

pub Finding is StandIn {
  fn from_stand_in(take sent: SentFinding) -> Finding? { Finding.from_sent(sent) }

  fn stand_in(self) -> SentFinding {
    match self {
      :weight(Weighing { pallet, pounds }) =>
        :weight(SentWeighing { pallet, pounds: Measurement.from_hundredths(pounds.units) })
      :dimensions(Scan { pallet, inches }) => {
        length = Measurement.from_hundredths(inches.length.units)
        width = Measurement.from_hundredths(inches.width.units)
        height = Measurement.from_hundredths(inches.height.units)
        :dimensions(SentScan { pallet, inches: SentSides { length, width, height } })
      }
      :zone(destination) => :zone(destination)
      :service(use) => :service(use)
      :impossible_weight(weighing) => :weight(weighing)
      :impossible_dimensions(scan) => :dimensions(scan.value)
    }
  }
}

pub fn Finding.is_impossible(self) -> Bool {
  self is :impossible_weight(_) | :impossible_dimensions(_)
}

pub fn Event.shipment(self) -> Str {
  match self {
    :reading(reading) => reading.shipment
    :withdrawal(withdrawal) => withdrawal.shipment
  }
}

// Returns each event once, in an order that doesn't depend on how they arrived.
pub fn in_standard_order(take events: List<Event>) -> List<Event> {
  claim has_same_events(result, old events)
  claim result.strictly_sorted((a, b) => a.sort_key() < b.sort_key())

  var sorted = events
  sorted.sort_with(comes_before)
  sorted.dedup()
  sorted
}

// Returns one shipment's events, in the standard order.
pub fn history_of(events: [Event], shipment: Str) -> List<Event> {
  claim agree_about(result, events, shipment)
  claim is_in_standard_order(result)

  in_standard_order(events.filter(event => event.shipment() == shipment))
}

// The readings are borrowed, since copying them would take much of a run's time.
pub fn readings_of(events: [Event], shipment: Str) -> List<read Reading> {
  events.filter_map(event => if event is :reading(reading) and reading.shipment == shipment {
    reading
  } else {
    none
  })
}

pub spec fn was_reported(events: [Event], shipment: Str, reading: Reading) -> Bool {
  reading.shipment == shipment and any event in events { event is :reading(r) and r == reading }
}

pub spec fn is_in_standard_order(events: [Event]) -> Bool {
  events.strictly_sorted((a, b) => a.sort_key() < b.sort_key())
}

pub spec fn is_before(a: Reading, b: Reading) -> Bool {
  Event.reading(a).sort_key() < Event.reading(b).sort_key()
}

// The lists have the same events for this shipment, whatever they have for others.
pub spec fn agree_about(a: [Event], b: [Event], shipment: Str) -> Bool {
  (every event in a { event.shipment() != shipment or b.has(event) })
    and (every event in b { event.shipment() != shipment or a.has(event) })
}

pub proof fn has_one_history(a: [Event], b: [Event], shipment: Str) {
  require agree_about(a, b, shipment)
  claim identical(history_of(a, shipment), history_of(b, shipment))

  has_one_standard_order(
    a.filter(event => event.shipment() == shipment),
    b.filter(event => event.shipment() == shipment),
  )
}

// The lists may differ in their order, and in how often they repeat an event.
pub spec fn has_same_events(a: [Event], b: [Event]) -> Bool {
  (every event in a { b.has(event) }) and (every event in b { a.has(event) })
}

pub proof fn has_one_standard_order(a: [Event], b: [Event]) {
  require has_same_events(a, b)
  claim identical(in_standard_order(a), in_standard_order(b))

  same_members_sorted(
    in_standard_order(a),
    in_standard_order(b),
    (x, y) => x.sort_key() < y.sort_key(),
  )
}

fn comes_before(a: Event, b: Event) -> Bool {
  claim result == (a.sort_key() < b.sort_key())

  // The shipments settle most comparisons, and a whole key is slow to build.
  if a.shipment() != b.shipment() { return a.shipment() < b.shipment() }
  a.sort_key() < b.sort_key()
}

// The standard order compares these fields from first to last. They hold all that an event has, so
// that different events never tie. A field that an event doesn't have keeps its default.
data EventKey is Ordered {
  shipment: Str,
  id: Str,
  device: Str,
  certified: Bool = false,
  at: Moment = Moment.epoch(),
  finding: FindingKey = FindingKey {},
}

data FindingKey is Ordered {
  kind: Int = 0,   // A withdrawal has no finding, and comes first.
  name: Str = "",  // of the pallet, zone or service
  pounds: Pounds = 0,
  length: Inches = 0,
  width: Inches = 0,
  height: Inches = 0,
  provided: Bool = false,
  // Impossible numbers may not fit in 64 bits, so they go by their spelling.
  sent_pounds: Str = "",
  sent_length: Str = "",
  sent_width: Str = "",
  sent_height: Str = "",
}

fn Event.sort_key(self) -> EventKey {
  match self {
    :reading(Reading { shipment, id, device, certified, at, finding }) => EventKey {
      shipment,
      id,
      device,
      certified,
      at,
      finding: finding.sort_key(),
    }
    :withdrawal(Withdrawal { shipment, id, device }) => EventKey {
      shipment,
      id,
      device: device else "",
    }
  }
}

fn Finding.sort_key(self) -> FindingKey {
  match self {
    :weight(Weighing { pallet, pounds }) => FindingKey { kind: 1, name: pallet, pounds }
    :dimensions(Scan { pallet, inches: Dimensions { length, width, height } }) => FindingKey {
      kind: 2,
      name: pallet,
      length,
      width,
      height,
    }
    :zone(Destination { zone }) => FindingKey { kind: 3, name: zone }
    :service(ServiceUse { service, provided }) => FindingKey { kind: 4, name: service, provided }
    :impossible_weight(weighing) => FindingKey {
      kind: 5,
      name: weighing.pallet,
      sent_pounds: weighing.pounds.spelling,
    }
    :impossible_dimensions(scan) => FindingKey {
      kind: 6,
      name: scan.pallet,
      sent_length: scan.inches.length.spelling,
      sent_width: scan.inches.width.spelling,
      sent_height: scan.inches.height.spelling,
    }
  }
}
