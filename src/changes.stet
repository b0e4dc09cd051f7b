// Turns a request into the change to commit. A request that's already met needs none, so a command
// whose outcome was lost can simply be run again.
import ./collection {
  Collection, Collections, Event, Occasion, Settlement, Update, was_cancelled, was_collected,
  was_kept_out,
}
import ./doubt { Doubt }
import ./herd { Action, Change, Entry, Herd, Number, are_in_order, fits }
import ./spelling
import ./treatment { Correction, Cow, Dose, Hours, Treatment }

spec fn is_in_full(treatment: Treatment, dose: Dose) -> Bool {
  treatment.dose == dose and treatment.is_in_full()
}

spec fn is_dose_on_record(herd: Herd, dose: Dose) -> Bool {
  any number: Number {
    herd.treatment(number, herd.last_recorded) is some(treatment) and is_in_full(treatment, dose)
  }
}

fn doses_on_record(herd: Herd) -> List<Dose> {
  claim every dose: Dose { result.has(dose) == is_dose_on_record(herd, dose) }

  herd
    .entries(herd.last_recorded, treatment => treatment.is_as_entered())
    .map(entry => entry.treatment.dose)
}

pub fn to_treat(herd: Herd, doses: [Dose]) -> Change? {
  // A dose is only left out if it's already on record, with its whole period in force.
  claim every dose in doses {
    is_dose_on_record(herd, dose)
      or (result is some(:add(added)) and added.any(treatment => is_in_full(treatment, dose)))
  }

  // Nothing else is recorded: no correction, no dose that wasn't entered, and no dose twice.
  claim if result is some(change) {
    change is :add(added) and not added.is_empty() and every i, treatment in added {
      doses.has(treatment.dose)
        and treatment.is_in_full()
        and not is_dose_on_record(herd, treatment.dose)
        and every earlier in added[..i] { earlier.dose != treatment.dose }
    }
  }

  var seen = Set.of(doses_on_record(herd)), treatments = List<Treatment>()
  for index, dose in doses {
    invariant every earlier in doses[..index] { seen.has(earlier) }
    invariant every other: Dose {
      seen.has(other)
        == (is_dose_on_record(herd, other) or treatments.any(treatment => treatment.dose == other))
    }

    invariant every i, treatment in treatments {
      doses.has(treatment.dose)
        and treatment.is_in_full()
        and not is_dose_on_record(herd, treatment.dose)
        and every earlier in treatments[..i] { earlier.dose != treatment.dose }
    }

    if seen.has(dose) { continue }
    seen.add(dose)
    treatments.push(Treatment.new(dose))
  }

  if treatments.is_empty() { none } else { Change.add(treatments) }
}

pub data Refused { number: Number, reason: Text }

pub fn to_correct(herd: Herd, number: Number, correction: Correction) -> Change? {
  // A treatment that's in force can always be released, held or retracted.
  claim if herd.treatment(number, herd.last_recorded) is some(current)
      and not current.is_retracted {
    succeeds or correction is :amend(_)
  }

  // An amendment is only refused if the treatment's own rules refuse it.
  claim if herd.treatment(number, herd.last_recorded) is some(current) {
    if current.corrected(correction) returns _ { succeeds }
  }

  // A correction builds on the treatment's newest version, and is filed under the same number.
  claim if succeeds {
    herd.treatment(number, herd.last_recorded) is some(current) and match result {
      some(:revise(revised, _, treatment)) =>
        revised == number and treatment == current.corrected(correction) and treatment != current
      some(:add(_)) | some(:collection_events(_)) | some(:amend_all(_)) => false
      none => current.corrected(correction) == current
    }
  }

  current = herd.treatment(number, herd.last_recorded)
    else fail Refused { number, reason: "doesn't exist" }
  corrected = current.corrected(correction) catch refusal {
    fail Refused { number, reason: refusal.message }
  }

  if corrected == current { none } else { Change.revise(number, action_of(correction), corrected) }
}

table action_of(correction: Correction) -> Action {
  :release(_) => :released
  :hold(_)    => :held
  :amend(_)   => :amended
  :retract    => :retracted
}

// One medicine's treatments that aren't retracted. With `start`, only those given from then on.
pub data Selection { medicine: spelling.Key, start: Moment? }

pub fn Selection.has(self, treatment: Treatment) -> Bool {
  not treatment.is_retracted
    and not (@start is some(start) and treatment.dose.given < start)
    and spelling.key(treatment.dose.medicine) == @medicine
}

pub data NoneSelected {}

spec fn is_selected(herd: Herd, number: Number, selection: Selection) -> Bool {
  herd.treatment(number, herd.last_recorded) is some(current)
    and not current.is_retracted
    and spelling.key(current.dose.medicine) == selection.medicine
    and if selection.start is some(start) { start <= current.dose.given }
}

spec fn is_relabeled(herd: Herd, entry: Entry, selection: Selection, hours: Hours) -> Bool {
  is_selected(herd, entry.number, selection)
    and herd.treatment(entry.number, herd.last_recorded) is some(current)
    and current.dose.hours != hours
    and entry.treatment == current.relabeled(hours)
}

spec fn amended_by(plan: Change?) -> [Entry] {
  if plan is some(:amend_all(entries)) { entries } else { [] }
}

pub fn to_relabel(herd: Herd, selection: Selection, hours: Hours) -> Change? {
  claim succeeds == any number: Number { is_selected(herd, number, selection) }

  // It's one change that the herd will accept, or none if it would amend nothing.
  claim if succeeds {
    (result is none) == amended_by(result).is_empty()
      and if result is some(change) { fits(change, herd.histories.size) }
  }

  // It relabels each selected treatment that has another length, and no other.
  claim if succeeds {
    every entry in amended_by(result) { is_relabeled(herd, entry, selection, hours) }
  }

  claim if succeeds {
    every number: Number {
      if is_selected(herd, number, selection) {
        herd.treatment(number, herd.last_recorded)?.dose.hours == hours
          or any entry in amended_by(result) { entry.number == number }
      }
    }
  }

  entries = herd.list(none, herd.last_recorded)
  var amended = List<Entry>(), has_selected = false
  for index, Entry { number, treatment } in entries {
    invariant has_selected
      == any seen in entries[..index] { is_selected(herd, seen.number, selection) }
    invariant are_in_order(amended, if index == 0 { 0 } else { entries[index - 1].number })
    invariant every entry in amended { is_relabeled(herd, entry, selection, hours) }
    invariant every seen in entries[..index] {
      if is_selected(herd, seen.number, selection) and seen.treatment.dose.hours != hours {
        any entry in amended { entry.number == seen.number }
      }
    }

    if not selection.has(treatment) { continue }
    has_selected = true
    if treatment.dose.hours == hours { continue }
    amended.push(Entry { number, treatment: treatment.relabeled(hours) })
  }

  if not has_selected { fail NoneSelected {} }
  if amended.is_empty() { none } else { Change.amend_all(amended) }
}

spec fn events_of(plan: Change?) -> [Event] {
  if plan is some(:collection_events(events)) { events } else { [] }
}

// Whether the plan is only about these collections, and is none if it would record nothing.
spec fn has_only_events_at(plan: Change?, times: [Moment]) -> Bool {
  (plan is none) == events_of(plan).is_empty()
    and every event in events_of(plan) { times.has(event.collection) }
}

// Whether the cow should be out of that collection once it's entered with these --out and --in.
spec fn should_be_out(
  herd: Herd,
  time: Moment,
  cow: Cow,
  kept_out: Set<Cow>,
  milked_in: Set<Cow>,
) -> Bool {
  was_out = if was_collected(herd.events, time) {
    was_kept_out(herd.events, time, cow)
  } else {
    herd.was_withheld_then(time, cow)
  }

  (was_out or kept_out.has(cow)) and not milked_in.has(cow)
}

spec fn is_entered(herd: Herd, event: Event, kept_out: Set<Cow>, milked_in: Set<Cow>) -> Bool {
  event.update is :collect(_, added, removed) and every cow: Cow {
    ((was_kept_out(herd.events, event.collection, cow) or added.has(cow)) and not removed.has(cow))
      == should_be_out(herd, event.collection, cow, kept_out, milked_in)
  }
}

spec fn is_already_so(herd: Herd, time: Moment, kept_out: Set<Cow>, milked_in: Set<Cow>) -> Bool {
  was_collected(herd.events, time) and not was_cancelled(herd.events, time) and every cow: Cow {
    was_kept_out(herd.events, time, cow) == should_be_out(herd, time, cow, kept_out, milked_in)
  }
}

pub fn to_collect(herd: Herd, times: [Moment], kept_out: Set<Cow>, milked_in: Set<Cow>) -> Change? {
  require times.is_sorted(), not kept_out.has_any(milked_in)
  claim has_only_events_at(result, times)

  // Each collection ends up in force, with just the right cows out.
  claim every event in events_of(result) { is_entered(herd, event, kept_out, milked_in) }
  claim every time in times {
    events_of(result).any(event => event.collection == time)
      or is_already_so(herd, time, kept_out, milked_in)
  }

  collections = herd.collections_at(times, herd.last_recorded)
  prove herd.known_events(herd.last_recorded) == herd.events
  withheld = herd.withheld_then(times)
  var events = List<Event>()
  for index, time in times {
    invariant every event in events {
      times.has(event.collection) and is_entered(herd, event, kept_out, milked_in)
    }

    invariant every seen in times[..index] {
      events.any(event => event.collection == seen)
        or is_already_so(herd, seen, kept_out, milked_in)
    }

    if collections.get(time) is some(current) {
      if entering_again(current, kept_out, milked_in) is some(update) {
        prove is_entered(herd, Event { collection: time, update }, kept_out, milked_in)
        events.push(Event { collection: time, update })
      } else {
        prove is_already_so(herd, time, kept_out, milked_in)
      }
    } else {
      update = entering(withheld.get(time) else Set(), kept_out, milked_in)
      prove is_entered(herd, Event { collection: time, update }, kept_out, milked_in)
      events.push(Event { collection: time, update })
    }
  }

  to_record_events(events)
}

// For the history, the update also names the withheld cows that were milked in.
fn entering(withheld: Set<Cow>, kept_out: Set<Cow>, milked_in: Set<Cow>) -> Update {
  claim result is :collect(_, added, removed) and every cow: Cow {
    added.has(cow) == ((withheld.has(cow) or kept_out.has(cow)) and not milked_in.has(cow))
      and removed.has(cow) == (withheld.has(cow) and milked_in.has(cow))
  }

  out = withheld.union(kept_out).difference(milked_in)
  :collect(:collected, out.keys(), milked_in.intersection(withheld).keys())
}

// The update names just the cows that change.
fn entering_again(current: Collection, kept_out: Set<Cow>, milked_in: Set<Cow>) -> Update? {
  claim if result is some(update) {
    update is :collect(_, added, removed) and every cow: Cow {
      added.has(cow) == (kept_out.has(cow) and not current.out.has(cow))
        and removed.has(cow) == (milked_in.has(cow) and current.out.has(cow))
    }
  }

  claim (result is none)
    == (not current.is_cancelled
      and current.out.has_all(kept_out)
      and not current.out.has_any(milked_in))

  (added, removed) = (kept_out.difference(current.out), milked_in.intersection(current.out))
  if not current.is_cancelled and added.is_empty() and removed.is_empty() { return none }
  occasion: Occasion = if current.is_cancelled { :restored } else { :corrected }
  Update.collect(occasion, added.keys(), removed.keys())
}

pub data NeverCollected { time: Moment }

spec fn settles(events: [Event], time: Moment, settlement: Settlement) -> Bool {
  any event in events {
    event.collection == time
      and event.update is :settle(settlements)
      and settlements.has(settlement)
  }
}

spec fn is_open(herd: Herd, time: Moment, settlement: Settlement) -> Bool {
  any doubt: Doubt {
    herd.is_doubt(doubt, herd.last_recorded)
      and not doubt.is_settled
      and doubt.collection == time
      and doubt.settlement() == settlement
  }
}

pub fn to_settle(herd: Herd, times: [Moment]) -> Change? {
  claim succeeds == every time in times { was_collected(herd.events, time) }
  claim if succeeds {
    has_only_events_at(result, times) and every event in events_of(result) {
      event.update is :settle(settlements) and not settlements.is_empty()
    }
  }

  // It settles all the doubts that are open at those collections, and nothing else.
  claim if succeeds {
    every time in times {
      every settlement: Settlement {
        settles(events_of(result), time, settlement) == is_open(herd, time, settlement)
      }
    }
  }

  _ = find_collections(herd, times)
  var open = Map<Moment, List<Settlement>>()
  doubts = herd.open_doubts(times, herd.last_recorded)
  for index, found in doubts {
    invariant every _, settlements in open { not settlements.is_empty() }
    invariant every time: Moment, settlement: Settlement {
      (open.get(time) is some(settlements) and settlements.has(settlement))
        == any seen in doubts[..index] {
          seen.collection == time and seen.settlement() == settlement
        }
    }

    open.get_or_insert(found.collection, []).push(found.settlement())
  }

  to_record_events(times.filter_map(time => Event {
    collection: time,
    update: :settle(try open.get(time)),
  }))
}

pub fn to_cancel(herd: Herd, times: [Moment]) -> Change? {
  claim succeeds == every time in times { was_collected(herd.events, time) }

  // It cancels those of the collections that are still in force, and does nothing else.
  claim if succeeds {
    has_only_events_at(result, times) and every event: Event {
      events_of(result).has(event)
        == (event.update is :cancel
          and times.has(event.collection)
          and not was_cancelled(herd.events, event.collection))
    }
  }

  collections = find_collections(herd, times)
  standing = times.filter(time => not collections[time].is_cancelled)
  to_record_events(standing.map(time => Event { collection: time, update: :cancel }))
}

// Fails unless every one of the times has been collected.
fn find_collections(herd: Herd, times: [Moment]) -> Collections {
  collections = herd.collections_at(times, herd.last_recorded)
  for time in times {
    if not collections.has(time) { fail NeverCollected { time } }
  }

  collections
}

fn to_record_events(take events: List<Event>) -> Change? {
  if events.is_empty() { none } else { Change.collection_events(events) }
}
