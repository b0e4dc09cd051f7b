// Questions about collections and their doubts, as they were known at any time.
part of herd

// What had been recorded of collections by that time, oldest first.
pub fn Herd.known_events(self, known: Moment) -> [RecordedEvent] {
  claim result.is_prefix_of(@events)
  claim every i, row in @events { (i < result.size) == (row.recorded <= known) }

  @events[..@events.partition_point(row => row.recorded <= known)]
}

pub fn Herd.collections(self, known: Moment) -> Collections {
  collection.from_history(@known_events(known), _ => true)
}

// Those of the times that had been collected by `known`.
pub fn Herd.collections_at(self, times: [Moment], known: Moment) -> Collections {
  claim every time: Moment {
    result.has(time) == (times.has(time) and collection.was_collected(@known_events(known), time))
  }

  claim every time, found in result { found.agrees_with(@known_events(known), time) }

  named = Set.of(times)
  collection.from_history(@known_events(known), time => named.has(time))
}

// The doubts about these collections, from the treatments as they were known at that time.
pub fn Herd.doubts_in(self, collections: Collections, known: Moment) -> List<Doubt> {
  doubt.find(@list(none, known), collections)
}

// Whether the records at that time withheld the cow at a collection that she wasn't kept out of.
pub spec fn Herd.is_doubt(self, doubt: Doubt, known: Moment) -> Bool {
  events = @known_events(known)
  settlement = Settlement {
    number: doubt.number,
    cow: doubt.dose.cow,
    medicine: doubt.dose.medicine,
  }

  @treatment(doubt.number, known) is some(treatment)
    and treatment.dose == doubt.dose
    and treatment.withholds(doubt.collection)
    and collection.was_collected(events, doubt.collection)
    and not collection.was_cancelled(events, doubt.collection)
    and not collection.was_kept_out(events, doubt.collection, doubt.dose.cow)
    and doubt.is_settled == collection.was_settled(events, doubt.collection, settlement)
}

pub fn Herd.doubts(self, known: Moment) -> List<Doubt> {
  claim every doubt: Doubt { result.has(doubt) == @is_doubt(doubt, known) }

  @doubts_in(@collections(known), known)
}

// The doubts that were open at those collections.
pub fn Herd.open_doubts(self, times: [Moment], known: Moment) -> List<Doubt> {
  claim every doubt: Doubt {
    result.has(doubt)
      == (times.has(doubt.collection) and @is_doubt(doubt, known) and not doubt.is_settled)
  }

  var found = @doubts_in(@collections_at(times, known), known)
  found.retain(one => not one.is_settled)
  found
}

pub spec fn Herd.was_withheld_then(self, time: Moment, cow: Cow) -> Bool {
  any history in @histories { kept_out_then(history, history.size, time, cow) }
}

// Whether one of the first `count` versions was the newest at the collection, and withheld the cow.
spec fn kept_out_then(history: [Version], count: Int, time: Moment, cow: Cow) -> Bool {
  any index, version in history {
    index < count and is_current(history, index, time) and keeps_out(version, cow, time)
  }
}

pub spec fn has_cow(found: Map<Moment, Set<Cow>>, time: Moment, cow: Cow) -> Bool {
  found.get(time) is some(cows) and cows.has(cow)
}

// The cows that were withheld from each of these collections, as known at the collection itself. It
// reads the treatments once, where `withheld` would read them all for each collection.
pub fn Herd.withheld_then(self, times: [Moment]) -> Map<Moment, Set<Cow>> {
  proved require times.is_sorted()
  claim every time: Moment, cow: Cow {
    has_cow(result, time, cow) == (times.has(time) and @was_withheld_then(time, cow))
  }

  var found = Map<Moment, Set<Cow>>()
  for done, history in @histories {
    invariant every time: Moment, cow: Cow {
      has_cow(found, time, cow)
        == (times.has(time)
          and any seen in @histories[..done] { kept_out_then(seen, seen.size, time, cow) })
    }

    spec before_history = found
    for index, version in history {
      invariant every time: Moment, cow: Cow {
        has_cow(found, time, cow)
          == (has_cow(before_history, time, cow)
            or (times.has(time) and kept_out_then(history, index, time, cow)))
      }

      spec before_version = found
      withheld = version.treatment.withheld_among(times)
      for at, time in withheld {
        invariant every other: Moment, cow: Cow {
          has_cow(found, other, cow)
            == (has_cow(before_version, other, cow)
              or (withheld[..at].has(other)
                and is_current(history, index, other)
                and cow == version.treatment.dose.cow))
        }

        is_replaced = history.get(index + 1) is some(next) and next.recorded <= time
        if version.recorded <= time and not is_replaced {
          found.get_or_insert(time, Set()).add(version.treatment.dose.cow)
        }
      }
    }
  }

  found
}
