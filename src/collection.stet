// The milk collections that the farmer has recorded, which cows were kept out of each, and which of
// their doubts have been dealt with.
import bytes { Bytes }
import ./herd { Number }
import ./treatment { Cow }

// Which of a collection's doubts was dealt with. If any of these changes, it's another doubt.
pub data Settlement { number: Number, cow: Cow, medicine: Text }

// Whether `collect` found the collection new, on record or cancelled.
pub type Occasion = collected | corrected | restored

// An update names the cows themselves. They're never worked out again from the treatments, so no
// later treatment or correction can change them.
pub type Update =
  | collect(Occasion, kept_out: List<Cow>, milked_in: List<Cow>)
  | settle(List<Settlement>)
  | cancel

// What one command did to one collection.
pub data Event { collection: Moment, update: Update }

pub Event is Bytes

// A row of the collections' history.
pub data RecordedEvent { recorded: Moment, note: Text, event: Event }

// A cancelled collection keeps its cows and its settlements, since `collect` may bring it back.
pub data Collection {
  out: Set<Cow> = Set(),
  settled: Set<Settlement> = Set(),
  is_cancelled: Bool = false,
}

// Each collection is identified by its moment.
pub type Collections = Map<Moment, Collection>

// What the events, oldest first, say of the collection at `time`.

pub spec fn was_collected(events: [RecordedEvent], time: Moment) -> Bool {
  any row in events { row.event.collection == time }
}

// No later event undoes a settlement.
pub spec fn was_settled(events: [RecordedEvent], time: Moment, settlement: Settlement) -> Bool {
  any row in events {
    row.event.collection == time
      and row.event.update is :settle(settlements)
      and settlements.has(settlement)
  }
}

// The last `collect` that names the cow decides.
pub spec fn was_kept_out(events: [RecordedEvent], time: Moment, cow: Cow) -> Bool {
  claim if result { was_collected(events, time) }

  last = events.last() else return false
  if last.event.collection == time and last.event.update is :collect(_, kept_out, milked_in) {
    if milked_in.has(cow) { return false }
    if kept_out.has(cow) { return true }
  }

  was_kept_out(events[..events.size - 1], time, cow)
}

// The last `collect` or `cancel` decides.
pub spec fn was_cancelled(events: [RecordedEvent], time: Moment) -> Bool {
  claim if result { was_collected(events, time) }

  last = events.last() else return false
  if last.event.collection == time and last.event.update is not :settle(_) {
    return last.event.update is :cancel
  }

  was_cancelled(events[..events.size - 1], time)
}

pub spec fn Collection.agrees_with(self, events: [RecordedEvent], time: Moment) -> Bool {
  @is_cancelled == was_cancelled(events, time)
    and (every cow: Cow { @out.has(cow) == was_kept_out(events, time, cow) })
    and every settlement: Settlement {
      @settled.has(settlement) == was_settled(events, time, settlement)
    }
}

// The collections whose times `keep` accepts, as these events leave them.
pub fn from_history(events: [RecordedEvent], keep: fn(Moment) -> Bool) -> Collections {
  claim every time: Moment {
    result.has(time) == (keep(time) and was_collected(events, time))
  }

  claim every time, collection in result { collection.agrees_with(events, time) }

  var collections = Map<Moment, Collection>()
  for index, row in events {
    invariant every other: Moment {
      collections.has(other) == (keep(other) and was_collected(events[..index], other))
    }

    invariant every other, collection in collections {
      collection.agrees_with(events[..index], other)
    }

    time = row.event.collection
    if keep(time) {
      collections.get_or_insert(time, Collection {}).apply(row.event.update)
    }
  }

  collections
}

fn Collection.apply(edit self, update: Update) {
  claim @is_cancelled == if update is :settle(_) { old @is_cancelled } else { update is :cancel }
  claim every cow: Cow {
    @out.has(cow)
      == if update is :collect(_, kept_out, milked_in) {
        ((old @out).has(cow) or kept_out.has(cow)) and not milked_in.has(cow)
      } else {
        (old @out).has(cow)
      }
  }

  claim every settlement: Settlement {
    @settled.has(settlement)
      == ((old @settled).has(settlement)
        or (update is :settle(settlements) and settlements.has(settlement)))
  }

  match update {
    :collect(_, kept_out, milked_in) => {
      @is_cancelled = false
      @out.extend(kept_out)
      for cow in milked_in { @out.swap_remove(cow) }
    }
    :settle(settlements) => @settled.extend(settlements)
    :cancel => @is_cancelled = true
  }
}
