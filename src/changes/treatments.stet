// The changes that add, correct and relabel treatments.
part of changes

spec fn is_in_full(treatment: Treatment, dose: Dose) -> Bool {
  treatment.dose == dose and treatment.is_in_full()
}

spec fn is_dose_on_record(herd: Herd, dose: Dose) -> Bool {
  any number: Number {
    herd.treatment(number, herd.last_recorded) is some(treatment) and is_in_full(treatment, dose)
  }
}

fn doses_on_record(herd: Herd) -> List<Dose> {
  claim every dose: Dose { result.has(dose) == is_dose_on_record(herd, dose) }

  herd
    .entries(herd.last_recorded, treatment => treatment.is_as_entered())
    .map(entry => entry.treatment.dose)
}

pub fn to_treat(herd: Herd, doses: [Dose]) -> Change? {
  // A dose is only left out if it's already on record, with its whole period in force.
  claim every dose in doses {
    is_dose_on_record(herd, dose)
      or (result is some(:add(added)) and added.any(treatment => is_in_full(treatment, dose)))
  }

  // Nothing else is recorded: no correction, no dose that wasn't entered, and no dose twice.
  claim if result is some(change) {
    change is :add(added) and not added.is_empty() and every i, treatment in added {
      doses.has(treatment.dose)
        and treatment.is_in_full()
        and not is_dose_on_record(herd, treatment.dose)
        and every earlier in added[..i] { earlier.dose != treatment.dose }
    }
  }

  var seen = Set.of(doses_on_record(herd)), treatments = List<Treatment>()
  for index, dose in doses {
    invariant every earlier in doses[..index] { seen.has(earlier) }
    invariant every other: Dose {
      seen.has(other)
        == (is_dose_on_record(herd, other) or treatments.any(treatment => treatment.dose == other))
    }

    invariant every i, treatment in treatments {
      doses.has(treatment.dose)
        and treatment.is_in_full()
        and not is_dose_on_record(herd, treatment.dose)
        and every earlier in treatments[..i] { earlier.dose != treatment.dose }
    }

    if seen.has(dose) { continue }
    seen.add(dose)
    treatments.push(Treatment.new(dose))
  }

  if treatments.is_empty() { none } else { Change.add(treatments) }
}

pub data Refused { number: Number, reason: Text }

pub fn to_correct(herd: Herd, number: Number, correction: Correction) -> Change? {
  // A treatment that's in force can always be released, held or retracted.
  claim if herd.treatment(number, herd.last_recorded) is some(current)
      and not current.is_retracted {
    succeeds or correction is :amend(_)
  }

  // An amendment is only refused if the treatment's own rules refuse it.
  claim if herd.treatment(number, herd.last_recorded) is some(current) {
    if current.corrected(correction) returns _ { succeeds }
  }

  // A correction builds on the treatment's newest version, and is filed under the same number.
  claim if succeeds {
    herd.treatment(number, herd.last_recorded) is some(current) and match result {
      some(:revise(revised, _, treatment)) =>
        revised == number and treatment == current.corrected(correction) and treatment != current
      some(:add(_)) | some(:collection_events(_)) | some(:amend_all(_)) => false
      none => current.corrected(correction) == current
    }
  }

  current = herd.treatment(number, herd.last_recorded)
    else fail Refused { number, reason: "doesn't exist" }
  corrected = current.corrected(correction) catch refusal {
    fail Refused { number, reason: refusal.message }
  }

  if corrected == current { none } else { Change.revise(number, action_of(correction), corrected) }
}

table action_of(correction: Correction) -> Action {
  :release(_) => :released
  :hold(_)    => :held
  :amend(_)   => :amended
  :retract    => :retracted
}

// One medicine's treatments that aren't retracted. With `start`, only those given from then on.
pub data Selection { medicine: spelling.Key, start: Moment? }

pub fn Selection.has(self, treatment: Treatment) -> Bool {
  not treatment.is_retracted
    and not (@start is some(start) and treatment.dose.given < start)
    and spelling.key(treatment.dose.medicine) == @medicine
}

pub data NoneSelected {}

spec fn is_selected(herd: Herd, number: Number, selection: Selection) -> Bool {
  herd.treatment(number, herd.last_recorded) is some(current)
    and not current.is_retracted
    and spelling.key(current.dose.medicine) == selection.medicine
    and if selection.start is some(start) { start <= current.dose.given }
}

spec fn is_relabeled(herd: Herd, entry: Entry, selection: Selection, hours: Hours) -> Bool {
  is_selected(herd, entry.number, selection)
    and herd.treatment(entry.number, herd.last_recorded) is some(current)
    and current.dose.hours != hours
    and entry.treatment == current.relabeled(hours)
}

spec fn amended_by(plan: Change?) -> [Entry] {
  if plan is some(:amend_all(entries)) { entries } else { [] }
}

pub fn to_relabel(herd: Herd, selection: Selection, hours: Hours) -> Change? {
  claim succeeds == any number: Number { is_selected(herd, number, selection) }

  // It's one change that the herd will accept, or none if it would amend nothing.
  claim if succeeds {
    (result is none) == amended_by(result).is_empty()
      and if result is some(change) { fits(change, herd.histories.size) }
  }

  // It relabels each selected treatment that has another length, and no other.
  claim if succeeds {
    every entry in amended_by(result) { is_relabeled(herd, entry, selection, hours) }
  }

  claim if succeeds {
    every number: Number {
      if is_selected(herd, number, selection) {
        herd.treatment(number, herd.last_recorded)?.dose.hours == hours
          or any entry in amended_by(result) { entry.number == number }
      }
    }
  }

  entries = herd.list(none, herd.last_recorded)
  var amended = List<Entry>(), has_selected = false
  for index, Entry { number, treatment } in entries {
    invariant has_selected
      == any seen in entries[..index] { is_selected(herd, seen.number, selection) }
    invariant are_in_order(amended, if index == 0 { 0 } else { entries[index - 1].number })
    invariant every entry in amended { is_relabeled(herd, entry, selection, hours) }
    invariant every seen in entries[..index] {
      if is_selected(herd, seen.number, selection) and seen.treatment.dose.hours != hours {
        any entry in amended { entry.number == seen.number }
      }
    }

    if not selection.has(treatment) { continue }
    has_selected = true
    if treatment.dose.hours == hours { continue }
    amended.push(Entry { number, treatment: treatment.relabeled(hours) })
  }

  if not has_selected { fail NoneSelected {} }
  if amended.is_empty() { none } else { Change.amend_all(amended) }
}
