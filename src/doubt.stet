// The collections that treated milk may have gone into. Doubts are never saved: they're worked out
// from the treatments and the collections, so they come and go as either is corrected.
import ./collection { Collections, Settlement }
import ./herd { Entry, Number }
import ./treatment { Dose, Treatment }

// A treatment that withholds at a collection, when its cow wasn't kept out.
pub data Doubt { collection: Moment, number: Number, dose: Dose, is_settled: Bool }

pub fn Doubt.settlement(self) -> Settlement { settlement_of(@number, @dose) }

fn settlement_of(number: Number, dose: Dose) -> Settlement {
  Settlement { number, cow: dose.cow, medicine: dose.medicine }
}

spec fn casts(entry: Entry, collections: Collections, doubt: Doubt) -> Bool {
  doubt.number == entry.number
    and doubt.dose == entry.treatment.dose
    and entry.treatment.withholds(doubt.collection)
    and collections.get(doubt.collection) is some(collection)
    and not collection.is_cancelled
    and not collection.out.has(doubt.dose.cow)
    and doubt.is_settled == collection.settled.has(doubt.settlement())
}

// The doubts that these treatments cast on these collections.
pub fn find(entries: [Entry], collections: Collections) -> List<Doubt> {
  claim every doubt: Doubt {
    result.has(doubt) == any entry in entries { casts(entry, collections, doubt) }
  }

  times = collections.keys().sorted()
  var found = List<Doubt>()
  for index, entry in entries {
    invariant every doubt: Doubt {
      found.has(doubt) == any seen in entries[..index] { casts(seen, collections, doubt) }
    }

    dose = entry.treatment.dose
    settlement = settlement_of(entry.number, dose)
    withheld = entry.treatment.withheld_among(times)
    spec earlier = found
    for at, time in withheld {
      invariant every doubt: Doubt {
        found.has(doubt)
          == (earlier.has(doubt)
            or (withheld[..at].has(doubt.collection) and casts(entry, collections, doubt)))
      }

      collection = collections[time]
      if collection.is_cancelled or collection.out.has(dose.cow) { continue }
      is_settled = collection.settled.has(settlement)
      found.push(Doubt { collection: time, number: entry.number, dose, is_settled })
    }
  }

  found
}

// The collections in which these treatments open a doubt. `before` gives each as it was, unless
// it's new. A relabel can open millions of doubts, so this stops at each collection's first.
pub fn opened_in(
  entries: [Entry],
  collections: Collections,
  before: fn(Number) -> Treatment?,
) -> List<Moment> {
  var remaining = collections.keys().filter(time => not collections[time].is_cancelled).sorted()
  var opened = List<Moment>()
  for Entry { number, treatment } in entries {
    settlement = settlement_of(number, treatment.dose)
    period = if before(number) is some(was)
        and not was.is_retracted
        and settlement_of(number, was.dose) == settlement {
      treatment.period.difference(was.period)  // Any doubt in the rest was there already.
    } else {
      treatment.period
    }

    for time in Treatment { ..treatment, period }.withheld_among(remaining) {
      collection = collections[time]
      if collection.out.has(settlement.cow) or collection.settled.has(settlement) { continue }
      opened.push(remaining.remove(remaining.partition_point(other => other < time)))
    }
  }

  opened
}
