// Decides which of a shipment's conflicting readings govern it.
import ./events {
  Event, Finding, Reading, agree_about, history_of, is_before, is_in_standard_order,
}

// Readings conflict if they have the same subject. A pallet's weight and its dimensions are
// separate subjects, since a scale and a scanner each see only one.
pub type Subject = weight(Text) | dimensions(Text) | zone | service(Text)

pub fn subject_of(reading: Reading) -> Subject {
  match reading.finding {
    :weight(weighing) => :weight(weighing.pallet)
    :dimensions(scan) => :dimensions(scan.pallet)
    :zone(_) => :zone
    :service(use) => :service(use.service)
    :impossible_weight(weighing) => :weight(weighing.pallet)
    :impossible_dimensions(scan) => :dimensions(scan.pallet)
  }
}

// The two findings can't both be billed on, so one has to give way.
pub spec fn are_rivals(a: Finding, b: Finding) -> Bool {
  (weighed_pallet(a) is some(pallet) and weighed_pallet(b) == pallet)
    or (scanned_pallet(a) is some(pallet) and scanned_pallet(b) == pallet)
    or (a is :zone(_) and b is :zone(_))
    or (a is :service(x) and b is :service(y) and x.service == y.service)
}

pub spec fn weighed_pallet(finding: Finding) -> Str? {
  match finding {
    :weight(w) => w.pallet
    :impossible_weight(w) => w.pallet
    else => none
  }
}

pub spec fn scanned_pallet(finding: Finding) -> Str? {
  match finding {
    :dimensions(s) => s.pallet
    :impossible_dimensions(s) => s.pallet
    else => none
  }
}

// So a reading's device, time, id and value never keep it apart from a rival.
pub proof fn only_rivals_share_a_subject(a: Reading, b: Reading) {
  claim (subject_of(a) == subject_of(b)) == are_rivals(a.finding, b.finding)
}

// A certified reading comes first, then a later one, and then the one that reports less. An
// impossible one counts as less than any other, so that a tie never hides it.
pub fn outranks(a: Reading, b: Reading) -> Bool {
  claim if are_rivals(a.finding, b.finding) {
    result
      == ((a.certified and not b.certified)
        or (a.certified == b.certified and a.at > b.at)
        or (a.certified == b.certified and a.at == b.at and reports_less(a.finding, b.finding)))
  }

  if a.certified != b.certified { return a.certified }
  if a.at != b.at { return a.at > b.at }
  magnitude(a.finding) < magnitude(b.finding)
}

spec fn reports_less(a: Finding, b: Finding) -> Bool {
  (a.is_impossible() and not b.is_impossible())
    or (a is :weight(x) and b is :weight(y) and x.pounds < y.pounds)
    or (a is :dimensions(x) and b is :dimensions(y) and x.inches.volume() < y.inches.volume())
    or (a is :service(x) and b is :service(y) and not x.provided and y.provided)
}

fn magnitude(finding: Finding) -> Int {
  match finding {
    :weight(weighing) => weighing.pounds.units
    :dimensions(scan) => scan.inches.volume()
    :zone(_) => 0
    :service(use) => if use.provided { 1 } else { 0 }
    :impossible_weight(_) | :impossible_dimensions(_) => -1
  }
}

spec fn has_withdrawal(events: [Event], shipment: Str, id: Str, device: Text?) -> Bool {
  any event in events {
    event is :withdrawal(w) and w.shipment == shipment and w.id == id and w.device == device
  }
}

pub spec fn is_withdrawn(events: [Event], shipment: Str, reading: Reading) -> Bool {
  has_withdrawal(events, shipment, reading.id, none)
    or has_withdrawal(events, shipment, reading.id, reading.device)
}

pub spec fn was_reported(events: [Event], shipment: Str, reading: Reading) -> Bool {
  reading.shipment == shipment and any event in events { event is :reading(r) and r == reading }
}

pub spec fn stands(events: [Event], shipment: Str, reading: Reading) -> Bool {
  was_reported(events, shipment, reading) and not is_withdrawn(events, shipment, reading)
}

pub spec fn is_in_time(reading: Reading, closes: Moment?) -> Bool {
  if closes is some(deadline) { reading.at <= deadline } else { true }
}

// Only these readings can govern.
pub spec fn counts(events: [Event], shipment: Str, closes: Moment?, reading: Reading) -> Bool {
  stands(events, shipment, reading) and is_in_time(reading, closes)
}

// The reading is uncertified, and a certified rival stands, whenever either was taken.
pub spec fn yields_to_certified(events: [Event], shipment: Str, reading: Reading) -> Bool {
  opaque
  not reading.certified and any rival: Reading {
    stands(events, shipment, rival)
      and rival.certified
      and are_rivals(rival.finding, reading.finding)
  }
}

// Every reading stands, unless there's a withdrawal that can only have meant its own device.
pub spec fn loses_no_reading(events: [Event], shipment: Str) -> Bool {
  opaque
  every reading: Reading {
    if was_reported(events, shipment, reading) and not stands(events, shipment, reading) {
      any event in events {
        event is :withdrawal(w)
          and w.shipment == shipment
          and w.id == reading.id
          and (w.device == reading.device
            or (w.device is none and has_id_to_itself(events, reading)))
      }
    }
  }
}

spec fn has_id_to_itself(events: [Event], reading: Reading) -> Bool {
  every other: Reading {
    if was_reported(events, reading.shipment, other) and other.id == reading.id {
      other.device == reading.device
    }
  }
}

// The reading counts, and no rival that counts is better, even one that's within tolerance. If it's
// uncertified, even a late certified rival is better.
pub spec fn is_unbeaten(events: [Event], shipment: Str, closes: Moment?, reading: Reading) -> Bool {
  opaque
  counts(events, shipment, closes, reading)
    and not yields_to_certified(events, shipment, reading)
    and every rival: Reading {
      if counts(events, shipment, closes, rival) and are_rivals(rival.finding, reading.finding) {
        not outranks(rival, reading)
      }
    }
}

// No certified reading of the same thing counts.
pub spec fn none_certified_in_time(
  events: [Event],
  shipment: Str,
  closes: Moment?,
  reading: Reading,
) -> Bool {
  every rival: Reading {
    if counts(events, shipment, closes, rival) and are_rivals(rival.finding, reading.finding) {
      not rival.certified
    }
  }
}

// The reading is uncertified, and has certified rivals that stand, but they're all late.
pub spec fn yields_to_late(
  events: [Event],
  shipment: Str,
  closes: Moment?,
  reading: Reading,
) -> Bool {
  opaque
  yields_to_certified(events, shipment, reading)
    and none_certified_in_time(events, shipment, closes, reading)
}

// The certified readings of this thing that stand are all late, and this is the best of them.
pub spec fn is_best_late(
  events: [Event],
  shipment: Str,
  closes: Moment?,
  reading: Reading,
) -> Bool {
  opaque
  stands(events, shipment, reading)
    and reading.certified
    and none_certified_in_time(events, shipment, closes, reading)
    and every rival: Reading {
      if stands(events, shipment, rival) and are_rivals(rival.finding, reading.finding) {
        not outranks(rival, reading)
      }
    }
}

// Sorting the events, and leaving out other shipments', changes none of this.
pub proof fn history_ranks_alike(events: [Event], shipment: Str, closes: Moment?) {
  spec history = history_of(events, shipment)
  claim every reading: Reading {
    stands(history, shipment, reading) == stands(events, shipment, reading)
  }

  claim every reading: Reading {
    yields_to_certified(history, shipment, reading)
      == yields_to_certified(events, shipment, reading)
  }

  claim every reading: Reading {
    yields_to_late(history, shipment, closes, reading)
      == yields_to_late(events, shipment, closes, reading)
  }
}

// A reading's id, with the device that gave it.
pub data DeviceId { id: Text, device: Text }

pub fn device_id(reading: Reading) -> DeviceId {
  DeviceId { id: reading.id, device: reading.device }
}

// What one shipment's withdrawals name: an id alone, or an id and a device.
pub data Withdrawn { ids: Set<Text>, device_ids: Set<DeviceId> }

pub fn Withdrawn.takes(self, reading: Reading) -> Bool {
  @ids.has(reading.id) or @device_ids.has(device_id(reading))
}

pub fn withdrawn_from(events: [Event], shipment: Str) -> Withdrawn {
  claim every id: Text {
    result.ids.has(id) == has_withdrawal(events, shipment, id, none)
  }

  claim every named: DeviceId {
    result.device_ids.has(named) == has_withdrawal(events, shipment, named.id, named.device)
  }

  var ids = Set<Text>(), device_ids = Set<DeviceId>()
  for event in events {
    if event is :withdrawal(withdrawal) and withdrawal.shipment == shipment {
      if withdrawal.device is some(device) {
        device_ids.add(DeviceId { id: withdrawal.id, device })
      } else {
        ids.add(withdrawal.id)
      }
    }
  }

  Withdrawn { ids, device_ids }
}

// A withdrawal would take this reading, but may have meant another device's with the same id.
pub spec fn is_in_doubt(events: [Event], shipment: Str, reading: Reading) -> Bool {
  opaque
  was_reported(events, shipment, reading)
    and has_withdrawal(events, shipment, reading.id, none)
    and not has_withdrawal(events, shipment, reading.id, reading.device)
    and not has_id_to_itself(events, reading)
}

pub proof fn has_same_doubts(a: [Event], b: [Event], shipment: Str) {
  require agree_about(a, b, shipment)
  claim every reading: Reading {
    is_in_doubt(a, shipment, reading) == is_in_doubt(b, shipment, reading)
  }
}

pub spec fn has_no_doubts(events: [Event], shipment: Str) -> Bool {
  every reading: Reading { not is_in_doubt(events, shipment, reading) }
}

pub proof fn only_doubt_loses_a_reading(events: [Event], shipment: Str) {
  claim if has_no_doubts(events, shipment) { loses_no_reading(events, shipment) }
}

// Returns an id that several devices used and a withdrawal gave without a device, unless each of
// those devices has a withdrawal of it that names it.
pub fn unclear_withdrawal(events: [Event], shipment: Str) -> Text? {
  claim if result is some(id) {
    any reading: Reading { is_in_doubt(events, shipment, reading) and reading.id == id }
  }

  claim if result is none { has_no_doubts(events, shipment) }

  withdrawn = withdrawn_from(events, shipment)
  taken = readings_of(events, shipment).filter(reading => withdrawn.ids.has(reading.id))
  shared = ids_of_several_devices(taken)
  taken.first_where(reading => {
    shared.has(reading.id) and not withdrawn.device_ids.has(device_id(reading))
  })?.id
}

fn ids_of_several_devices(readings: [Reading]) -> Set<Text> {
  claim every reading in readings {
    result.has(reading.id)
      == any other in readings { other.id == reading.id and other.device != reading.device }
  }

  var first_devices = Map<Text, Text>(), shared = Set<Text>()
  for done, reading in readings {
    invariant every id, device in first_devices {
      any first in readings { first.id == id and first.device == device }
    }

    invariant every id in shared {
      first_devices.get(id) is some(device)
        and any other in readings { other.id == id and other.device != device }
    }

    invariant every i in 0..done {
      first_devices.get(readings[i].id) is some(device)
        and (device == readings[i].device or shared.has(readings[i].id))
    }

    if first_devices.get_or_insert(reading.id, reading.device) != reading.device {
      shared.add(reading.id)
    }
  }

  shared
}

pub fn readings_of(events: [Event], shipment: Str) -> List<Reading> {
  events.filter_map(event => if event is :reading(reading) and reading.shipment == shipment {
    reading
  } else {
    none
  })
}

// The reading was taken after its quote closed.
pub fn is_late(reading: Reading, closes: Moment?) -> Bool {
  closes is some(deadline) and reading.at > deadline
}

// Returns the reading that governs each subject. If two tie, it's the first in `events`. Nothing
// governs a subject whose certified readings are all late, so what was declared stays.
pub fn governing(events: [Event], shipment: Str, closes: Moment?) -> Map<Subject, Reading> {
  claim every subject, reading in result {
    subject_of(reading) == subject
      and counts(events, shipment, closes, reading)
      and not yields_to_certified(events, shipment, reading)
  }

  claim every reading: Reading {
    if counts(events, shipment, closes, reading) {
      if result.get(subject_of(reading)) is some(winner) {
        not outranks(reading, winner)
      } else {
        yields_to_late(events, shipment, closes, reading)
      }
    }
  }

  claim identical(
    result.entry_list(),
    best_by_subject(readings_that_count(events, shipment, closes))
      .entry_list()
      .filter(entry => not yields_to_certified(events, shipment, entry.value)),
  )

  var best = best_by_subject(readings_that_count(events, shipment, closes))
  certified = certified_late(events, shipment, closes)
  prove every _, reading in best {
    reading.certified or none_certified_in_time(events, shipment, closes, reading)
  }

  prove every subject, reading in best {
    reading.certified or certified.has(subject) == yields_to_certified(events, shipment, reading)
  }

  prove every reading: Reading {
    if counts(events, shipment, closes, reading) {
      best.get(subject_of(reading)) is some(winner)
        and (winner.certified
          or not certified.has(subject_of(reading))
          or yields_to_late(events, shipment, closes, reading))
    }
  }

  proof filter_same(
    best.entry_list(),
    entry => entry.value.certified or not certified.has(entry.key),
    entry => not yields_to_certified(events, shipment, entry.value),
  )
  best.retain((subject, reading) => reading.certified or not certified.has(subject))
  best
}

// Returns the subjects that have a late certified reading which isn't withdrawn.
fn certified_late(events: [Event], shipment: Str, closes: Moment?) -> Set<Subject> {
  claim every subject in result {
    any reading: Reading {
      stands(events, shipment, reading) and reading.certified and subject_of(reading) == subject
    }
  }

  claim every reading: Reading {
    if stands(events, shipment, reading) and reading.certified and not is_in_time(reading, closes) {
      result.has(subject_of(reading))
    }
  }

  withdrawn = withdrawn_from(events, shipment)
  var subjects = Set<Subject>()
  for done, event in events {
    invariant every i in 0..done {
      if events[i] is :reading(reading)
          and stands(events, shipment, reading)
          and reading.certified
          and not is_in_time(reading, closes) {
        subjects.has(subject_of(reading))
      }
    }

    :reading(reading) = event else continue
    if reading.shipment == shipment
        and reading.certified
        and is_late(reading, closes)
        and not withdrawn.takes(reading) {
      subjects.add(subject_of(reading))
    }
  }

  subjects
}

fn readings_that_count(events: [Event], shipment: Str, closes: Moment?) -> List<Reading> {
  claim every reading: Reading {
    result.has(reading) == counts(events, shipment, closes, reading)
  }

  claim if is_in_standard_order(events) { result.strictly_sorted((a, b) => is_before(a, b)) }

  withdrawn = withdrawn_from(events, shipment)
  proof readings_keep_their_order(events, shipment)
  readings_of(events, shipment)
    .filter(reading => not withdrawn.takes(reading) and not is_late(reading, closes))
}

proof fn readings_keep_their_order(events: [Event], shipment: Str) {
  claim if is_in_standard_order(events) {
    readings_of(events, shipment).strictly_sorted((a, b) => is_before(a, b))
  }

  if events.size > 0 and is_in_standard_order(events) {
    spec earlier = events[..events.size - 1]
    readings_keep_their_order(earlier, shipment)
    if events[events.size - 1] is :reading(last) and last.shipment == shipment {
      // The last event's reading goes at the end, and all the others come before it.
      prove readings_of(events, shipment) == readings_of(earlier, shipment) + [last]
      prove every reading in readings_of(earlier, shipment) {
        is_before(reading, last) and not is_before(last, reading)
      }
    } else {
      prove readings_of(events, shipment) == readings_of(earlier, shipment)
    }
  }
}

// Of the readings that count, the same ones yield to a certified one.
pub spec fn same_readings_yield(a: [Event], b: [Event], shipment: Str, closes: Moment?) -> Bool {
  every reading: Reading {
    if counts(a, shipment, closes, reading) {
      yields_to_certified(a, shipment, reading) == yields_to_certified(b, shipment, reading)
    }
  }
}

// So a reading that doesn't count can't even settle a tie. It can only make another yield.
pub proof fn same_readings_govern(a: [Event], b: [Event], shipment: Str, closes: Moment?) {
  require is_in_standard_order(a), is_in_standard_order(b)
  require every reading: Reading {
    counts(a, shipment, closes, reading) == counts(b, shipment, closes, reading)
  }

  claim every reading in governing(a, shipment, closes).values() {
    governing(b, shipment, closes).values().has(reading)
      or yields_to_late(b, shipment, closes, reading)
  }

  claim if same_readings_yield(a, b, shipment, closes) {
    identical(governing(a, shipment, closes).values(), governing(b, shipment, closes).values())
  }

  same_members_sorted(
    readings_that_count(a, shipment, closes),
    readings_that_count(b, shipment, closes),
    (x, y) => is_before(x, y),
  )

  if governing(a, shipment, closes) returns _ and governing(b, shipment, closes) returns _ {
    spec best = best_by_subject(readings_that_count(a, shipment, closes)).entry_list()
    prove every entry in best { counts(a, shipment, closes, entry.value) }
    prove every entry in best {
      entry.value.certified or none_certified_in_time(b, shipment, closes, entry.value)
    }

    if same_readings_yield(a, b, shipment, closes) {
      filter_same(
        best,
        entry => not yields_to_certified(a, shipment, entry.value),
        entry => not yields_to_certified(b, shipment, entry.value),
      )
    }
  }
}

// If two tie, the first is the best.
pub fn best_by_subject(readings: [Reading]) -> Map<Subject, Reading> {
  claim every subject, reading in result {
    subject_of(reading) == subject and readings.has(reading)
  }

  claim every reading in readings {
    result.get(subject_of(reading)) is some(winner) and not outranks(reading, winner)
  }

  var best = Map<Subject, Reading>()
  for reading in readings {
    subject = subject_of(reading)
    if best.get(subject) is some(leader) and not outranks(reading, leader) { continue }
    best[subject] = reading
  }

  best
}
