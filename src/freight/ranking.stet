// Decides which of a shipment's conflicting readings govern it.
part lemmas/ranking

import ./events {
  Event, Finding, Reading, history_of, is_before, is_in_standard_order, readings_of,
}
import ./withdrawals { stands, withdrawn_from }

// Readings conflict if they have the same subject. A pallet's weight and its dimensions are
// separate subjects, since a scale and a scanner each see only one.
pub type Subject = weight(Text) | dimensions(Text) | zone | service(Text)

pub fn subject_of(reading: Reading) -> Subject {
  match reading.finding {
    :weight(weighing) => :weight(weighing.pallet)
    :dimensions(scan) => :dimensions(scan.pallet)
    :zone(_) => :zone
    :service(use) => :service(use.service)
    :impossible_weight(weighing) => :weight(weighing.pallet)
    :impossible_dimensions(scan) => :dimensions(scan.pallet)
  }
}

// The two findings can't both be billed on, so one has to give way.
pub spec fn are_rivals(a: Finding, b: Finding) -> Bool {
  (weighed_pallet(a) is some(pallet) and weighed_pallet(b) == pallet)
    or (scanned_pallet(a) is some(pallet) and scanned_pallet(b) == pallet)
    or (a is :zone(_) and b is :zone(_))
    or (a is :service(x) and b is :service(y) and x.service == y.service)
}

pub spec fn weighed_pallet(finding: Finding) -> Str? {
  match finding {
    :weight(w) => w.pallet
    :impossible_weight(w) => w.pallet
    else => none
  }
}

pub spec fn scanned_pallet(finding: Finding) -> Str? {
  match finding {
    :dimensions(s) => s.pallet
    :impossible_dimensions(s) => s.pallet
    else => none
  }
}

// A certified reading comes first, then a later one, and then the one that reports less. An
// impossible one counts as less than any other, so that a tie never hides it.
pub fn outranks(a: Reading, b: Reading) -> Bool {
  claim if are_rivals(a.finding, b.finding) {
    result
      == ((a.certified and not b.certified)
        or (a.certified == b.certified and a.at > b.at)
        or (a.certified == b.certified and a.at == b.at and reports_less(a.finding, b.finding)))
  }

  if a.certified != b.certified { return a.certified }
  if a.at != b.at { return a.at > b.at }
  magnitude(a.finding) < magnitude(b.finding)
}

spec fn reports_less(a: Finding, b: Finding) -> Bool {
  (a.is_impossible() and not b.is_impossible())
    or (a is :weight(x) and b is :weight(y) and x.pounds < y.pounds)
    or (a is :dimensions(x) and b is :dimensions(y) and x.inches.volume() < y.inches.volume())
    or (a is :service(x) and b is :service(y) and not x.provided and y.provided)
}

fn magnitude(finding: Finding) -> Int {
  match finding {
    :weight(weighing) => weighing.pounds.units
    :dimensions(scan) => scan.inches.volume()
    :zone(_) => 0
    :service(use) => if use.provided { 1 } else { 0 }
    :impossible_weight(_) | :impossible_dimensions(_) => -1
  }
}

pub spec fn is_in_time(reading: Reading, closes: Moment?) -> Bool {
  if closes is some(deadline) { reading.at <= deadline } else { true }
}

// Only these readings can govern.
pub spec fn counts(events: [Event], shipment: Str, closes: Moment?, reading: Reading) -> Bool {
  stands(events, shipment, reading) and is_in_time(reading, closes)
}

// The reading is uncertified, and a certified rival stands, whenever either was taken.
pub spec fn yields_to_certified(events: [Event], shipment: Str, reading: Reading) -> Bool {
  opaque
  not reading.certified and any rival: Reading {
    stands(events, shipment, rival)
      and rival.certified
      and are_rivals(rival.finding, reading.finding)
  }
}

// The reading counts, and no rival that counts is better, even one that's within tolerance. If it's
// uncertified, even a late certified rival is better.
pub spec fn is_unbeaten(events: [Event], shipment: Str, closes: Moment?, reading: Reading) -> Bool {
  opaque
  counts(events, shipment, closes, reading)
    and not yields_to_certified(events, shipment, reading)
    and every rival: Reading {
      if counts(events, shipment, closes, rival) and are_rivals(rival.finding, reading.finding) {
        not outranks(rival, reading)
      }
    }
}

// No certified reading of the same thing counts.
pub spec fn none_certified_in_time(
  events: [Event],
  shipment: Str,
  closes: Moment?,
  reading: Reading,
) -> Bool {
  every rival: Reading {
    if counts(events, shipment, closes, rival) and are_rivals(rival.finding, reading.finding) {
      not rival.certified
    }
  }
}

// The reading is uncertified, and has certified rivals that stand, but they're all late.
pub spec fn yields_to_late(
  events: [Event],
  shipment: Str,
  closes: Moment?,
  reading: Reading,
) -> Bool {
  opaque
  yields_to_certified(events, shipment, reading)
    and none_certified_in_time(events, shipment, closes, reading)
}

// The certified readings of this thing that stand are all late, and this is the best of them.
pub spec fn is_best_late(
  events: [Event],
  shipment: Str,
  closes: Moment?,
  reading: Reading,
) -> Bool {
  opaque
  stands(events, shipment, reading)
    and reading.certified
    and none_certified_in_time(events, shipment, closes, reading)
    and every rival: Reading {
      if stands(events, shipment, rival) and are_rivals(rival.finding, reading.finding) {
        not outranks(rival, reading)
      }
    }
}

// The reading was taken after its quote closed.
pub fn is_late(reading: Reading, closes: Moment?) -> Bool {
  closes is some(deadline) and reading.at > deadline
}

// Returns the reading that governs each subject. If two tie, it's the first in `events`. Nothing
// governs a subject whose certified readings are all late, so what was declared stays.
pub fn governing(events: [Event], shipment: Str, closes: Moment?) -> Map<Subject, Reading> {
  claim every subject, reading in result {
    subject_of(reading) == subject
      and counts(events, shipment, closes, reading)
      and not yields_to_certified(events, shipment, reading)
  }

  claim every reading: Reading {
    if counts(events, shipment, closes, reading) {
      if result.get(subject_of(reading)) is some(winner) {
        not outranks(reading, winner)
      } else {
        yields_to_late(events, shipment, closes, reading)
      }
    }
  }

  claim identical(
    result.entry_list(),
    best_by_subject(readings_that_count(events, shipment, closes))
      .entry_list()
      .filter(entry => not yields_to_certified(events, shipment, entry.value)),
  )

  var best = best_by_subject(readings_that_count(events, shipment, closes))
  certified = certified_late(events, shipment, closes)
  prove every _, reading in best {
    reading.certified or none_certified_in_time(events, shipment, closes, reading)
  }

  prove every subject, reading in best {
    reading.certified or certified.has(subject) == yields_to_certified(events, shipment, reading)
  }

  prove every reading: Reading {
    if counts(events, shipment, closes, reading) {
      best.get(subject_of(reading)) is some(winner)
        and (winner.certified
          or not certified.has(subject_of(reading))
          or yields_to_late(events, shipment, closes, reading))
    }
  }

  proof filter_same(
    best.entry_list(),
    entry => entry.value.certified or not certified.has(entry.key),
    entry => not yields_to_certified(events, shipment, entry.value),
  )
  best.retain((subject, reading) => reading.certified or not certified.has(subject))
  best
}

// Returns the subjects that have a late certified reading which isn't withdrawn.
fn certified_late(events: [Event], shipment: Str, closes: Moment?) -> Set<Subject> {
  claim every subject in result {
    any reading: Reading {
      stands(events, shipment, reading) and reading.certified and subject_of(reading) == subject
    }
  }

  claim every reading: Reading {
    if stands(events, shipment, reading) and reading.certified and not is_in_time(reading, closes) {
      result.has(subject_of(reading))
    }
  }

  withdrawn = withdrawn_from(events, shipment)
  var subjects = Set<Subject>()
  for done, event in events {
    invariant every i in 0..done {
      if events[i] is :reading(reading)
          and stands(events, shipment, reading)
          and reading.certified
          and not is_in_time(reading, closes) {
        subjects.has(subject_of(reading))
      }
    }

    :reading(reading) = event else continue
    if reading.shipment == shipment
        and reading.certified
        and is_late(reading, closes)
        and not withdrawn.takes(reading) {
      subjects.add(subject_of(reading))
    }
  }

  subjects
}

fn readings_that_count(events: [Event], shipment: Str, closes: Moment?) -> List<Reading> {
  claim every reading: Reading {
    result.has(reading) == counts(events, shipment, closes, reading)
  }

  claim if is_in_standard_order(events) { result.strictly_sorted((a, b) => is_before(a, b)) }

  withdrawn = withdrawn_from(events, shipment)
  proof readings_keep_their_order(events, shipment)
  readings_of(events, shipment)
    .filter(reading => not withdrawn.takes(reading) and not is_late(reading, closes))
}

// Of the readings that count, the same ones yield to a certified one.
pub spec fn same_readings_yield(a: [Event], b: [Event], shipment: Str, closes: Moment?) -> Bool {
  every reading: Reading {
    if counts(a, shipment, closes, reading) {
      yields_to_certified(a, shipment, reading) == yields_to_certified(b, shipment, reading)
    }
  }
}

// If two tie, the first is the best.
pub fn best_by_subject(readings: [Reading]) -> Map<Subject, Reading> {
  claim every subject, reading in result {
    subject_of(reading) == subject and readings.has(reading)
  }

  claim every reading in readings {
    result.get(subject_of(reading)) is some(winner) and not outranks(reading, winner)
  }

  var best = Map<Subject, Reading>()
  for reading in readings {
    subject = subject_of(reading)
    if best.get(subject) is some(leader) and not outranks(reading, leader) { continue }
    best[subject] = reading
  }

  best
}
