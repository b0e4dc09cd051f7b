// The collections that treated milk may have gone into. Doubts are never saved: they're worked out
// from the treatments and the collections, so they come and go as either is corrected.
import ./collection { Collections, Settlement }
import ./herd { Entry, Number }
import ./treatment { Dose }

// A treatment that withholds at a collection, when its cow wasn't kept out.
pub data Doubt { collection: Moment, number: Number, dose: Dose, is_settled: Bool }

pub fn Doubt.settlement(self) -> Settlement { settlement_of(@number, @dose) }

fn settlement_of(number: Number, dose: Dose) -> Settlement {
  Settlement { number, cow: dose.cow, medicine: dose.medicine }
}

spec fn casts(entry: Entry, collections: Collections, doubt: Doubt) -> Bool {
  doubt.number == entry.number
    and doubt.dose == entry.treatment.dose
    and entry.treatment.withholds(doubt.collection)
    and collections.get(doubt.collection) is some(collection)
    and not collection.is_cancelled
    and not collection.out.has(doubt.dose.cow)
    and doubt.is_settled == collection.settled.has(doubt.settlement())
}

// The doubts that these treatments cast on these collections.
pub fn find(entries: [Entry], collections: Collections) -> List<Doubt> {
  claim every doubt: Doubt {
    result.has(doubt) == any entry in entries { casts(entry, collections, doubt) }
  }

  times = collections.keys().sorted()
  var found = List<Doubt>()
  for index, entry in entries {
    invariant every doubt: Doubt {
      found.has(doubt) == any seen in entries[..index] { casts(seen, collections, doubt) }
    }

    dose = entry.treatment.dose
    settlement = settlement_of(entry.number, dose)
    withheld = entry.treatment.withheld_among(times)
    spec earlier = found
    for at, time in withheld {
      invariant every doubt: Doubt {
        found.has(doubt)
          == (earlier.has(doubt)
            or (withheld[..at].has(doubt.collection) and casts(entry, collections, doubt)))
      }

      collection = collections[time]
      if collection.is_cancelled or collection.out.has(dose.cow) { continue }
      is_settled = collection.settled.has(settlement)
      found.push(Doubt { collection: time, number: entry.number, dose, is_settled })
    }
  }

  found
}

// The collections in which changing some treatments from `before` to `after` opens a doubt.
pub fn opened_in(before: [Entry], after: [Entry], collections: Collections) -> Set<Moment> {
  existing = Set.of(find(before, collections).map(doubt => (doubt.collection, doubt.settlement())))
  var opened = Set<Moment>()
  for doubt in find(after, collections) {
    if not doubt.is_settled and not existing.has((doubt.collection, doubt.settlement())) {
      opened.add(doubt.collection)
    }
  }

  opened
}
