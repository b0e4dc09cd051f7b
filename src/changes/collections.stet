// The changes that record, settle and cancel collections.
part of changes

spec fn events_of(plan: Change?) -> [Event] {
  if plan is some(:collection_events(events)) { events } else { [] }
}

// Whether the plan is only about these collections, and is none if it would record nothing.
spec fn has_only_events_at(plan: Change?, times: [Moment]) -> Bool {
  (plan is none) == events_of(plan).is_empty()
    and every event in events_of(plan) { times.has(event.collection) }
}

// Whether the cow should be out of that collection once it's entered with these --out and --in.
spec fn should_be_out(
  herd: Herd,
  time: Moment,
  cow: Cow,
  kept_out: Set<Cow>,
  milked_in: Set<Cow>,
) -> Bool {
  was_out = if was_collected(herd.events, time) {
    was_kept_out(herd.events, time, cow)
  } else {
    herd.was_withheld_then(time, cow)
  }

  (was_out or kept_out.has(cow)) and not milked_in.has(cow)
}

spec fn is_entered(herd: Herd, event: Event, kept_out: Set<Cow>, milked_in: Set<Cow>) -> Bool {
  event.update is :collect(_, added, removed) and every cow: Cow {
    ((was_kept_out(herd.events, event.collection, cow) or added.has(cow)) and not removed.has(cow))
      == should_be_out(herd, event.collection, cow, kept_out, milked_in)
  }
}

spec fn is_already_so(herd: Herd, time: Moment, kept_out: Set<Cow>, milked_in: Set<Cow>) -> Bool {
  was_collected(herd.events, time) and not was_cancelled(herd.events, time) and every cow: Cow {
    was_kept_out(herd.events, time, cow) == should_be_out(herd, time, cow, kept_out, milked_in)
  }
}

pub fn to_collect(herd: Herd, times: [Moment], kept_out: Set<Cow>, milked_in: Set<Cow>) -> Change? {
  require times.is_sorted(), not kept_out.has_any(milked_in)
  claim has_only_events_at(result, times)

  // Each collection ends up in force, with just the right cows out.
  claim every event in events_of(result) { is_entered(herd, event, kept_out, milked_in) }
  claim every time in times {
    events_of(result).any(event => event.collection == time)
      or is_already_so(herd, time, kept_out, milked_in)
  }

  collections = herd.collections_at(times, herd.last_recorded)
  prove herd.known_events(herd.last_recorded) == herd.events
  withheld = herd.withheld_then(times)
  var events = List<Event>()
  for index, time in times {
    invariant every event in events {
      times.has(event.collection) and is_entered(herd, event, kept_out, milked_in)
    }

    invariant every seen in times[..index] {
      events.any(event => event.collection == seen)
        or is_already_so(herd, seen, kept_out, milked_in)
    }

    if collections.get(time) is some(current) {
      if entering_again(current, kept_out, milked_in) is some(update) {
        prove is_entered(herd, Event { collection: time, update }, kept_out, milked_in)
        events.push(Event { collection: time, update })
      } else {
        prove is_already_so(herd, time, kept_out, milked_in)
      }
    } else {
      update = entering(withheld.get(time) else Set(), kept_out, milked_in)
      prove is_entered(herd, Event { collection: time, update }, kept_out, milked_in)
      events.push(Event { collection: time, update })
    }
  }

  to_record_events(events)
}

// For the history, the update also names the withheld cows that were milked in.
fn entering(withheld: Set<Cow>, kept_out: Set<Cow>, milked_in: Set<Cow>) -> Update {
  claim result is :collect(_, added, removed) and every cow: Cow {
    added.has(cow) == ((withheld.has(cow) or kept_out.has(cow)) and not milked_in.has(cow))
      and removed.has(cow) == (withheld.has(cow) and milked_in.has(cow))
  }

  out = withheld.union(kept_out).difference(milked_in)
  :collect(:collected, out.keys(), milked_in.intersection(withheld).keys())
}

// The update names just the cows that change.
fn entering_again(current: Collection, kept_out: Set<Cow>, milked_in: Set<Cow>) -> Update? {
  claim if result is some(update) {
    update is :collect(_, added, removed) and every cow: Cow {
      added.has(cow) == (kept_out.has(cow) and not current.out.has(cow))
        and removed.has(cow) == (milked_in.has(cow) and current.out.has(cow))
    }
  }

  claim (result is none)
    == (not current.is_cancelled
      and current.out.has_all(kept_out)
      and not current.out.has_any(milked_in))

  (added, removed) = (kept_out.difference(current.out), milked_in.intersection(current.out))
  if not current.is_cancelled and added.is_empty() and removed.is_empty() { return none }
  occasion: Occasion = if current.is_cancelled { :restored } else { :corrected }
  Update.collect(occasion, added.keys(), removed.keys())
}

pub data NeverCollected { time: Moment }

spec fn settles(events: [Event], time: Moment, settlement: Settlement) -> Bool {
  any event in events {
    event.collection == time
      and event.update is :settle(settlements)
      and settlements.has(settlement)
  }
}

spec fn is_open(herd: Herd, time: Moment, settlement: Settlement) -> Bool {
  any doubt: Doubt {
    herd.is_doubt(doubt, herd.last_recorded)
      and not doubt.is_settled
      and doubt.collection == time
      and doubt.settlement() == settlement
  }
}

pub fn to_settle(herd: Herd, times: [Moment]) -> Change? {
  claim succeeds == every time in times { was_collected(herd.events, time) }
  claim if succeeds {
    has_only_events_at(result, times) and every event in events_of(result) {
      event.update is :settle(settlements) and not settlements.is_empty()
    }
  }

  // It settles all the doubts that are open at those collections, and nothing else.
  claim if succeeds {
    every time in times {
      every settlement: Settlement {
        settles(events_of(result), time, settlement) == is_open(herd, time, settlement)
      }
    }
  }

  _ = find_collections(herd, times)
  var open = Map<Moment, List<Settlement>>()
  doubts = herd.open_doubts(times, herd.last_recorded)
  for index, found in doubts {
    invariant every _, settlements in open { not settlements.is_empty() }
    invariant every time: Moment, settlement: Settlement {
      (open.get(time) is some(settlements) and settlements.has(settlement))
        == any seen in doubts[..index] {
          seen.collection == time and seen.settlement() == settlement
        }
    }

    open.get_or_insert(found.collection, []).push(found.settlement())
  }

  to_record_events(times.filter_map(time => Event {
    collection: time,
    update: :settle(try open.get(time)),
  }))
}

pub fn to_cancel(herd: Herd, times: [Moment]) -> Change? {
  claim succeeds == every time in times { was_collected(herd.events, time) }

  // It cancels those of the collections that are still in force, and does nothing else.
  claim if succeeds {
    has_only_events_at(result, times) and every event: Event {
      events_of(result).has(event)
        == (event.update is :cancel
          and times.has(event.collection)
          and not was_cancelled(herd.events, event.collection))
    }
  }

  collections = find_collections(herd, times)
  standing = times.filter(time => not collections[time].is_cancelled)
  to_record_events(standing.map(time => Event { collection: time, update: :cancel }))
}

// Fails unless every one of the times has been collected.
fn find_collections(herd: Herd, times: [Moment]) -> Collections {
  collections = herd.collections_at(times, herd.last_recorded)
  for time in times {
    if not collections.has(time) { fail NeverCollected { time } }
  }

  collections
}

fn to_record_events(take events: List<Event>) -> Change? {
  if events.is_empty() { none } else { Change.collection_events(events) }
}
