// Turns a request into the change to commit. A request that's already met needs none, so a command
// whose outcome was lost can simply be run again.
import ./collection { Collections, Event, Occasion, Settlement }
import ./herd { Action, Change, Herd, Number }
import ./treatment { Correction, Cow, Dose, Treatment }

spec fn is_in_full(treatment: Treatment, dose: Dose) -> Bool {
  treatment.dose == dose and treatment.is_in_full()
}

spec fn is_on_record(herd: Herd, dose: Dose) -> Bool {
  any number: Number {
    herd.treatment(number, herd.last_recorded) is some(treatment) and is_in_full(treatment, dose)
  }
}

fn doses_on_record(herd: Herd) -> List<Dose> {
  claim every dose: Dose { result.has(dose) == is_on_record(herd, dose) }

  herd
    .entries(herd.last_recorded, treatment => treatment.is_as_entered())
    .map(entry => entry.treatment.dose)
}

pub fn to_treat(herd: Herd, doses: [Dose]) -> Change? {
  // A dose is only left out if it's already on record, with its whole period in force.
  claim every dose in doses {
    is_on_record(herd, dose)
      or (result is some(:add(added)) and added.any(treatment => is_in_full(treatment, dose)))
  }

  // Nothing else is recorded: no correction, no dose that wasn't entered, and no dose twice.
  claim if result is some(change) {
    change is :add(added) and not added.is_empty() and every i, treatment in added {
      doses.has(treatment.dose)
        and treatment.is_in_full()
        and not is_on_record(herd, treatment.dose)
        and every earlier in added[..i] { earlier.dose != treatment.dose }
    }
  }

  var seen = Set.of(doses_on_record(herd)), treatments = List<Treatment>()
  for index, dose in doses {
    invariant every earlier in doses[..index] { seen.has(earlier) }
    invariant every other: Dose {
      seen.has(other)
        == (is_on_record(herd, other) or treatments.any(treatment => treatment.dose == other))
    }

    invariant every i, treatment in treatments {
      doses.has(treatment.dose)
        and treatment.is_in_full()
        and not is_on_record(herd, treatment.dose)
        and every earlier in treatments[..i] { earlier.dose != treatment.dose }
    }

    if seen.has(dose) { continue }
    seen.add(dose)
    treatments.push(Treatment.new(dose))
  }

  if treatments.is_empty() { none } else { Change.add(treatments) }
}

pub data Refused { number: Number, reason: Text }

pub fn to_correct(herd: Herd, number: Number, correction: Correction) -> Change? {
  // A treatment that's in force can always be released, held or retracted.
  claim if herd.treatment(number, herd.last_recorded) is some(current)
      and not current.is_retracted {
    succeeds or correction is :amend(_)
  }

  // An amendment is only refused if the treatment's own rules refuse it.
  claim if herd.treatment(number, herd.last_recorded) is some(current) {
    if current.corrected(correction) returns _ { succeeds }
  }

  // A correction builds on the treatment's newest version, and is filed under the same number.
  claim if succeeds {
    herd.treatment(number, herd.last_recorded) is some(current) and match result {
      some(:revise(revised, _, treatment)) =>
        revised == number and treatment == current.corrected(correction) and treatment != current
      some(:add(_)) | some(:log(_)) => false
      none => current.corrected(correction) == current
    }
  }

  current = herd.treatment(number, herd.last_recorded)
    else fail Refused { number, reason: "doesn't exist" }
  corrected = current.corrected(correction) catch refusal {
    fail Refused { number, reason: refusal.message }
  }

  if corrected == current { none } else { Change.revise(number, action_of(correction), corrected) }
}

table action_of(correction: Correction) -> Action {
  :release(_) => :released
  :hold(_)    => :held
  :amend(_)   => :amended
  :retract    => :retracted
}

pub fn to_collect(herd: Herd, times: [Moment], kept_out: Set<Cow>, milked_in: Set<Cow>) -> Change? {
  require times.is_sorted()

  collections = herd.collections_at(times, herd.last_recorded)
  withheld = herd.withheld_then(times)
  logging(times.filter_map(time => {
    if collections.get(time) is some(current) {
      (added, removed) = (kept_out.difference(current.out), milked_in.intersection(current.out))
      if current.is_cancelled { return collecting(time, :restored, added, removed) }
      if added.is_empty() and removed.is_empty() { return none }
      collecting(time, :corrected, added, removed)
    } else {
      cows = withheld.get(time) else Set()
      collecting(
        time,
        :collected,
        cows.union(kept_out).difference(milked_in),
        milked_in.intersection(cows),
      )
    }
  }))
}

fn collecting(time: Moment, occasion: Occasion, kept_out: Set<Cow>, milked_in: Set<Cow>) -> Event {
  Event { collection: time, update: :collect(occasion, kept_out.keys(), milked_in.keys()) }
}

pub data NeverCollected { time: Moment }

pub fn to_settle(herd: Herd, times: [Moment]) -> Change? {
  collections = on_record(herd, times)
  var open = Map<Moment, List<Settlement>>()
  for found in herd.doubts_in(collections, herd.last_recorded) {
    if not found.is_settled {
      open.get_or_insert(found.collection, []).push(found.settlement())
    }
  }

  logging(times.filter_map(time => Event { collection: time, update: :settle(try open.get(time)) }))
}

pub fn to_cancel(herd: Herd, times: [Moment]) -> Change? {
  collections = on_record(herd, times)
  standing = times.filter(time => not collections[time].is_cancelled)
  logging(standing.map(time => Event { collection: time, update: :cancel }))
}

fn on_record(herd: Herd, times: [Moment]) -> Collections {
  collections = herd.collections_at(times, herd.last_recorded)
  for time in times {
    if not collections.has(time) { fail NeverCollected { time } }
  }

  collections
}

fn logging(take events: List<Event>) -> Change? {
  if events.is_empty() { none } else { Change.log(events) }
}
