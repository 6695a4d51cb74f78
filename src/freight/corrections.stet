// Compares findings with what the shipper declared, and applies those that differ.
import ./events { Finding }
import ./invoice { Load }
import ./ranking { are_rivals, scanned_pallet, weighed_pallet }
import ./tolerance { Tolerance }

pub type Comparison = agrees | differs | impossible | unknown_pallet

pub fn compare(tolerance: Tolerance, declared: Load, finding: Finding) -> Comparison {
  claim (result == :differs) == contradicts(tolerance, declared, finding)
  claim (result == :unknown_pallet) == names_unknown_pallet(declared, finding)
  claim (result == :impossible) == is_impossible_for(declared, finding)

  agrees = match finding {
    :weight(weighing) => {
      pallet = declared.pallets.get(weighing.pallet) else return :unknown_pallet
      tolerance.allows_weight(pallet.pounds, weighing.pounds)
    }
    :dimensions(scan) => {
      pallet = declared.pallets.get(scan.pallet) else return :unknown_pallet
      tolerance.allows_dimensions(pallet.inches, scan.inches)
    }
    :zone(destination) => destination.zone == declared.zone
    :service(use) => use.provided == declared.services.has(use.service)
    :impossible_weight(weighing) => return if declared.pallets.has(weighing.pallet) {
      :impossible
    } else {
      :unknown_pallet
    }
    :impossible_dimensions(scan) => return if declared.pallets.has(scan.pallet) {
      :impossible
    } else {
      :unknown_pallet
    }
  }

  if agrees { :agrees } else { :differs }
}

// The finding is out of tolerance for its own pallet, or it isn't the delivery that was declared.
pub spec fn contradicts(tolerance: Tolerance, declared: Load, finding: Finding) -> Bool {
  match finding {
    :weight(w) => declared.pallets.get(w.pallet) is some(pallet)
      and not tolerance.allows_weight(pallet.pounds, w.pounds)
    :dimensions(s) => declared.pallets.get(s.pallet) is some(pallet)
      and not tolerance.allows_dimensions(pallet.inches, s.inches)
    :zone(d) => d.zone != declared.zone
    :service(u) => u.provided != declared.services.has(u.service)
    :impossible_weight(_) | :impossible_dimensions(_) => false
  }
}

spec fn names_unknown_pallet(declared: Load, finding: Finding) -> Bool {
  (weighed_pallet(finding) is some(pallet) and not declared.pallets.has(pallet))
    or (scanned_pallet(finding) is some(pallet) and not declared.pallets.has(pallet))
}

// The finding is impossible, and is about one of these pallets.
pub spec fn is_impossible_for(declared: Load, finding: Finding) -> Bool {
  finding.is_impossible() and not names_unknown_pallet(declared, finding)
}

pub fn can_apply(load: Load, finding: Finding) -> Bool {
  match finding {
    :weight(weighing) => load.pallets.has(weighing.pallet)
    :dimensions(scan) => load.pallets.has(scan.pallet)
    :zone(_) | :service(_) => true
    :impossible_weight(_) | :impossible_dimensions(_) => false
  }
}

// Returns the load with what was found in place of what was declared.
pub fn corrected(declared: Load, findings: [Finding]) -> Load {
  proved require findings.all(finding => can_apply(declared, finding))
  claim if findings.is_empty() { identical(result, declared) }
  claim is_explained(declared, result, findings)
  claim if has_no_rivals(findings) {
    every finding in findings { reflects(result, finding) }
  }

  var load = declared
  for done, finding in findings {
    invariant if done == 0 { identical(load, declared) }
    invariant is_explained(declared, load, findings)
    invariant if has_no_rivals(findings) {
      every i in 0..done { reflects(load, findings[i]) }
    }

    match finding {
      :weight(weighing) => load.pallets[weighing.pallet].pounds = weighing.pounds
      :dimensions(scan) => load.pallets[scan.pallet].inches = scan.inches
      :zone(destination) => load.zone = destination.zone
      :service(use) => if use.provided {
        load.services.add(use.service)
      } else {
        load.services.swap_remove(use.service)
      }
      :impossible_weight(_) | :impossible_dimensions(_) => panic("`can_apply` rules these out")
    }
  }

  load
}

pub spec fn has_no_rivals(findings: [Finding]) -> Bool {
  every i in 0..findings.size {
    every j in 0..i { not are_rivals(findings[j], findings[i]) }
  }
}

// The load is just as it was found to be.
pub spec fn reflects(load: Load, finding: Finding) -> Bool {
  match finding {
    :weight(w) => load.pallets.get(w.pallet) is some(pallet) and pallet.pounds == w.pounds
    :dimensions(s) => load.pallets.get(s.pallet) is some(pallet) and pallet.inches == s.inches
    :zone(d) => load.zone == d.zone
    :service(u) => load.services.has(u.service) == u.provided
    :impossible_weight(_) | :impossible_dimensions(_) => false
  }
}

// Both have the same pallets, and each detail of `load` was either declared or found.
pub spec fn is_explained(declared: Load, load: Load, findings: [Finding]) -> Bool {
  (every id: Text { load.pallets.has(id) == declared.pallets.has(id) })
    and (every id, pallet in load.pallets {
      pallet.pounds == declared.pallets[id].pounds or any finding in findings {
        finding is :weight(w) and w.pallet == id and w.pounds == pallet.pounds
      }
    })
    and (every id, pallet in load.pallets {
      pallet.inches == declared.pallets[id].inches or any finding in findings {
        finding is :dimensions(s) and s.pallet == id and s.inches == pallet.inches
      }
    })
    and (load.zone == declared.zone
      or any finding in findings { finding is :zone(d) and d.zone == load.zone })
    and (every name: Text {
      load.services.has(name) == declared.services.has(name) or any finding in findings {
        finding is :service(u) and u.service == name and u.provided == load.services.has(name)
      }
    })
}
