// What depots and drivers report about a shipment.
import json { Json }
import ./units { Dimensions, Name, PalletWeight }

pub type Event = reading(Reading) | withdrawal(Withdrawal)

pub Event is Json { tag = :member("type") }

pub data Reading {
  shipment: Name,
  id: Name,
  device: Name,
  certified: Bool,  // whether the device was certified when it took the reading
  at: Moment,
  finding: Finding,
}

// Takes back the shipment's readings that have this id, for good, even if they arrive later.
// Devices number their own readings, so one that names a device takes only that device's.
pub data Withdrawal { shipment: Name, id: Name, device: Name? = none }

// A sender that lost the device's name mustn't be taken to mean any device.
pub Withdrawal is Json { null_is_none = false }

pub type Finding = weight(Weighing) | dimensions(Scan) | zone(Destination) | service(ServiceUse)

pub Finding is Json { tag = :member("of") }

pub data Weighing { pallet: Name, pounds: PalletWeight }
pub data Scan { pallet: Name, inches: Dimensions }
pub data Destination { zone: Name }
pub data ServiceUse { service: Name, provided: Bool }

pub fn Event.shipment(self) -> Str {
  match self {
    :reading(reading) => reading.shipment
    :withdrawal(withdrawal) => withdrawal.shipment
  }
}

// Returns each event once, in an order that doesn't depend on how they arrived.
pub fn in_standard_order(take events: List<Event>) -> List<Event> {
  claim has_same_events(result, old events)
  claim result.strictly_sorted((a, b) => a.sort_key() < b.sort_key())

  var sorted = events
  sorted.sort_by(event => event.sort_key())
  sorted.dedup()
  sorted
}

// Returns one shipment's events, in the standard order.
pub fn history_of(events: [Event], shipment: Str) -> List<Event> {
  claim agree_about(result, events, shipment)

  in_standard_order(events.filter(event => event.shipment() == shipment))
}

// The lists have the same events for this shipment, whatever they have for others.
pub spec fn agree_about(a: [Event], b: [Event], shipment: Str) -> Bool {
  (every event in a { event.shipment() != shipment or b.has(event) })
    and (every event in b { event.shipment() != shipment or a.has(event) })
}

pub proof fn has_one_history(a: [Event], b: [Event], shipment: Str) {
  require agree_about(a, b, shipment)
  claim identical(history_of(a, shipment), history_of(b, shipment))

  has_one_standard_order(
    a.filter(event => event.shipment() == shipment),
    b.filter(event => event.shipment() == shipment),
  )
}

// The lists may differ in their order, and in how often they repeat an event.
pub spec fn has_same_events(a: [Event], b: [Event]) -> Bool {
  (every event in a { b.has(event) }) and (every event in b { a.has(event) })
}

pub proof fn has_one_standard_order(a: [Event], b: [Event]) {
  require has_same_events(a, b)
  claim identical(in_standard_order(a), in_standard_order(b))

  same_members_sorted(
    in_standard_order(a),
    in_standard_order(b),
    (x, y) => x.sort_key() < y.sort_key(),
  )
}

// These keys hold every field, so that different events never tie.
fn Event.sort_key(self) -> (Str, Str, Str, Bool, Moment, (Int, Str, Int, Int, Int)) {
  match self {
    :reading(r) => (r.shipment, r.id, r.device, r.certified, r.at, r.finding.sort_key())
    :withdrawal(w) => (w.shipment, w.id, w.device else "", false, Moment.epoch(), (0, "", 0, 0, 0))
  }
}

fn Finding.sort_key(self) -> (Int, Str, Int, Int, Int) {
  match self {
    :weight(weighing) => (1, weighing.pallet, weighing.pounds.units, 0, 0)
    :dimensions(Scan { pallet, inches }) =>
      (2, pallet, inches.length.units, inches.width.units, inches.height.units)
    :zone(destination) => (3, destination.zone, 0, 0, 0)
    :service(use) => (4, use.service, if use.provided { 1 } else { 0 }, 0, 0)
  }
}
