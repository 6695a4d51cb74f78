// Works out which readings a shipment's withdrawals take, and whether any of them is unclear.
part lemmas/withdrawals

import ./events {
  Event, Reading, agree_about, is_before, is_in_standard_order, readings_of, was_reported,
}

// A reading's id, with the device that gave it.
pub data DeviceId { id: Text, device: Text }

pub fn device_id(reading: Reading) -> DeviceId {
  DeviceId { id: reading.id, device: reading.device }
}

// What one shipment's withdrawals name: an id alone, or an id and a device.
pub data Withdrawn { ids: Set<Text>, device_ids: Set<DeviceId> }

pub fn Withdrawn.takes(self, reading: Reading) -> Bool {
  @ids.has(reading.id) or @device_ids.has(device_id(reading))
}

pub fn withdrawn_from(events: [Event], shipment: Str) -> Withdrawn {
  claim every id: Text {
    result.ids.has(id) == has_withdrawal(events, shipment, id, none)
  }

  claim every named: DeviceId {
    result.device_ids.has(named) == has_withdrawal(events, shipment, named.id, named.device)
  }

  var ids = Set<Text>(), device_ids = Set<DeviceId>()
  for event in events {
    if event is :withdrawal(withdrawal) and withdrawal.shipment == shipment {
      if withdrawal.device is some(device) {
        device_ids.add(DeviceId { id: withdrawal.id, device })
      } else {
        ids.add(withdrawal.id)
      }
    }
  }

  Withdrawn { ids, device_ids }
}

// Returns the shipment's readings that aren't withdrawn, in the order that they have in `events`.
pub fn standing_readings(events: [Event], shipment: Str) -> List<read Reading> {
  claim every reading: Reading { result.has(reading) == stands(events, shipment, reading) }
  claim if is_in_standard_order(events) { result.strictly_sorted((a, b) => is_before(a, b)) }

  withdrawn = withdrawn_from(events, shipment)
  proof readings_keep_their_order(events, shipment)
  readings_of(events, shipment).filter(reading => not withdrawn.takes(reading))
}

// Returns an id that several devices used and a withdrawal gave without a device, unless each of
// those devices has a withdrawal of it that names it.
pub fn unclear_withdrawal(events: [Event], shipment: Str) -> Text? {
  claim if result is some(id) {
    any reading: Reading { is_in_doubt(events, shipment, reading) and reading.id == id }
  }

  claim if result is none { has_no_doubts(events, shipment) }

  withdrawn = withdrawn_from(events, shipment)
  taken = readings_of(events, shipment).filter(reading => withdrawn.ids.has(reading.id))
  shared = ids_of_several_devices(taken)
  taken.first_where(reading => {
    shared.has(reading.id) and not withdrawn.device_ids.has(device_id(reading))
  })?.id
}

fn ids_of_several_devices(readings: [read Reading]) -> Set<Text> {
  claim every reading in readings {
    result.has(reading.id)
      == any other in readings { other.id == reading.id and other.device != reading.device }
  }

  var first_devices = Map<Text, Text>(), shared = Set<Text>()
  for done, reading in readings {
    invariant every id, device in first_devices {
      any first in readings { first.id == id and first.device == device }
    }

    invariant every id in shared {
      first_devices.get(id) is some(device)
        and any other in readings { other.id == id and other.device != device }
    }

    invariant every i in 0..done {
      first_devices.get(readings[i].id) is some(device)
        and (device == readings[i].device or shared.has(readings[i].id))
    }

    if first_devices.get_or_insert(reading.id, reading.device) != reading.device {
      shared.add(reading.id)
    }
  }

  shared
}

spec fn has_withdrawal(events: [Event], shipment: Str, id: Str, device: Text?) -> Bool {
  any event in events {
    event is :withdrawal(w) and w.shipment == shipment and w.id == id and w.device == device
  }
}

pub spec fn is_withdrawn(events: [Event], shipment: Str, reading: Reading) -> Bool {
  has_withdrawal(events, shipment, reading.id, none)
    or has_withdrawal(events, shipment, reading.id, reading.device)
}

pub spec fn stands(events: [Event], shipment: Str, reading: Reading) -> Bool {
  was_reported(events, shipment, reading) and not is_withdrawn(events, shipment, reading)
}

// A withdrawal would take this reading, but may have meant another device's with the same id.
pub spec fn is_in_doubt(events: [Event], shipment: Str, reading: Reading) -> Bool {
  opaque
  was_reported(events, shipment, reading)
    and has_withdrawal(events, shipment, reading.id, none)
    and not has_withdrawal(events, shipment, reading.id, reading.device)
    and not has_id_to_itself(events, reading)
}

pub spec fn has_no_doubts(events: [Event], shipment: Str) -> Bool {
  every reading: Reading { not is_in_doubt(events, shipment, reading) }
}

// Every reading stands, unless there's a withdrawal that can only have meant its own device.
pub spec fn loses_no_reading(events: [Event], shipment: Str) -> Bool {
  opaque
  every reading: Reading {
    if was_reported(events, shipment, reading) and not stands(events, shipment, reading) {
      any event in events {
        event is :withdrawal(w)
          and w.shipment == shipment
          and w.id == reading.id
          and (w.device == reading.device
            or (w.device is none and has_id_to_itself(events, reading)))
      }
    }
  }
}

spec fn has_id_to_itself(events: [Event], reading: Reading) -> Bool {
  every other: Reading {
    if was_reported(events, reading.shipment, other) and other.id == reading.id {
      other.device == reading.device
    }
  }
}
