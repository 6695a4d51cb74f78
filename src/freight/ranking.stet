// Decides which of a shipment's conflicting readings wins. The whole rule is in `outranks`.
part specs/ranking, lemmas/ranking

import ./events { Event, Finding, Reading, history_of, is_before, is_in_standard_order }
import ./withdrawals { standing_readings, stands }

// Readings conflict if they have the same subject. A pallet's weight and its dimensions are
// separate subjects, since a scale and a scanner each see only one.
pub type Subject = weight(Text) | dimensions(Text) | zone | service(Text)

pub fn subject_of(reading: Reading) -> Subject {
  match reading.finding {
    :weight(weighing) => :weight(weighing.pallet)
    :dimensions(scan) => :dimensions(scan.pallet)
    :zone(_) => :zone
    :service(use) => :service(use.service)
    :impossible_weight(weighing) => :weight(weighing.pallet)
    :impossible_dimensions(scan) => :dimensions(scan.pallet)
  }
}

// The reading was taken after its quote closed.
pub fn is_late(reading: Reading, closes: Moment?) -> Bool {
  closes is some(deadline) and reading.at > deadline
}

// A certified reading comes first, even if it's late. Then one that's in time, then a later one,
// and then the one that reports less. An impossible one counts as less than any other, so that a
// tie never hides it.
pub fn outranks(a: Reading, b: Reading, closes: Moment?) -> Bool {
  spec same_standing = a.certified == b.certified and is_in_time(a, closes) == is_in_time(b, closes)
  claim if are_rivals(a.finding, b.finding) {
    result
      == ((a.certified and not b.certified)
        or (a.certified == b.certified and is_in_time(a, closes) and not is_in_time(b, closes))
        or (same_standing and a.at > b.at)
        or (same_standing and a.at == b.at and reports_less(a.finding, b.finding)))
  }

  if a.certified != b.certified { return a.certified }
  if is_late(a, closes) != is_late(b, closes) { return is_late(b, closes) }
  if a.at != b.at { return a.at > b.at }
  magnitude(a.finding) < magnitude(b.finding)
}

fn magnitude(finding: Finding) -> Int {
  match finding {
    :weight(weighing) => weighing.pounds.units
    :dimensions(scan) => scan.inches.volume()
    :zone(_) => 0
    :service(use) => if use.provided { 1 } else { 0 }
    :impossible_weight(_) | :impossible_dimensions(_) => -1
  }
}

// Returns each subject's best reading that isn't withdrawn, which may be a late one. If two tie,
// it's the first in `events`.
pub fn winners(events: [Event], shipment: Str, closes: Moment?) -> Map<Subject, Reading> {
  claim every subject, reading in result {
    subject_of(reading) == subject and is_best(events, shipment, closes, reading)
  }

  claim every reading: Reading {
    if stands(events, shipment, reading) { result.has(subject_of(reading)) }
  }

  // A bill cites its readings in this Map's order. The late ones go in last, so that they can't
  // change that order.
  spec counting =
    standing_readings(events, shipment).filter(reading => not is_late(reading, closes))
  claim keeps_order_of(result, with_challengers(Map(), counting, closes), events, shipment, closes)

  standing = standing_readings(events, shipment)
  in_time = standing.filter(reading => not is_late(reading, closes))
  late = standing.filter(reading => is_late(reading, closes))
  leaders = with_challengers(Map(), in_time, closes)
  spec before = leaders
  best = with_challengers(leaders, late, closes)
  proof two_rounds_find_the_best(events, shipment, closes, in_time, late, before, best)
  best
}

// Returns the winners that are in time. Nothing governs a subject whose winner is late, so what was
// declared stays.
pub fn governing(events: [Event], shipment: Str, closes: Moment?) -> Map<Subject, Reading> {
  claim every subject, reading in result {
    subject_of(reading) == subject and may_govern(events, shipment, closes, reading)
  }

  claim every reading: Reading {
    if stands(events, shipment, reading) and not result.has(subject_of(reading)) {
      any best: Reading {
        subject_of(best) == subject_of(reading)
          and is_best(events, shipment, closes, best)
          and not is_in_time(best, closes)
      }
    }
  }

  var best = winners(events, shipment, closes)
  best.retain((_, reading) => not is_late(reading, closes))
  best
}

// Each challenger in turn takes its subject, if that has no leader or one that it outranks.
fn with_challengers(
  take leaders: Map<Subject, Reading>,
  challengers: [read Reading],
  closes: Moment?,
) -> Map<Subject, Reading> {
  claim is_after_challenges(result, old leaders, challengers, closes)

  var best = leaders
  for done, reading in challengers {
    invariant is_after_challenges(best, old leaders, challengers[..done], closes)

    subject = subject_of(reading)
    if best.get(subject) is some(leader) and not outranks(reading, leader, closes) { continue }
    best[subject] = reading
  }

  best
}
