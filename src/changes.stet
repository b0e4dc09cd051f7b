// Turns a request into the change to commit. A request that's already met needs none, so a command
// whose outcome was lost can simply be run again.
import ./herd { Action, Change, Herd, Number }
import ./treatment { Correction, Dose, Treatment }

pub fn to_treat(herd: Herd, doses: [Dose]) -> Change? {
  var known = Set<Dose>()
  for entry in herd.entries(herd.last_recorded, treatment => treatment.is_as_entered()) {
    known.add(entry.treatment.dose)
  }

  var treatments = List<Treatment>()
  for dose in doses {
    if known.has(dose) { continue }
    known.add(dose)
    treatments.push(Treatment.new(dose))
  }

  if treatments.is_empty() { none } else { Change.add(treatments) }
}

pub data Refused { number: Number, reason: Text }

pub fn to_correct(herd: Herd, number: Number, correction: Correction) -> Change? {
  // A correction builds on the treatment's newest version, and is filed under the same number.
  claim if succeeds {
    herd.treatment(number, herd.last_recorded) is some(current) and match result {
      some(:revise(revised, _, treatment)) =>
        revised == number and treatment == current.corrected(correction)
      some(:add(_)) => false
      none => current.corrected(correction) == current
    }
  }

  current = herd.treatment(number, herd.last_recorded)
    else fail Refused { number, reason: "doesn't exist" }
  corrected = current.corrected(correction) catch refusal {
    fail Refused { number, reason: refusal.message }
  }

  if corrected == current { none } else { Change.revise(number, action_of(correction), corrected) }
}

table action_of(correction: Correction) -> Action {
  :release(_) => :released
  :hold(_)    => :held
  :amend(_)   => :amended
  :retract    => :retracted
}
