// The milk collections that the farmer has recorded, which cows were kept out of each, and which of
// their doubts have been dealt with.
import bytes { Bytes }
import ./herd { Number }
import ./treatment { Cow }

// Which of a collection's doubts was dealt with. If any of these changes, it's another doubt.
pub data Settlement { number: Number, cow: Cow, medicine: Text }

// Whether `collect` found the collection new, on record or cancelled.
pub type Occasion = collected | corrected | restored

// An update names the cows themselves. They're never worked out again from the treatments, so no
// later treatment or correction can change them.
pub type Update =
  | collect(Occasion, kept_out: List<Cow>, milked_in: List<Cow>)
  | settle(List<Settlement>)
  | cancel

// What one command did to one collection.
pub data Event { collection: Moment, update: Update }

pub Event is Bytes

pub data Logged { recorded: Moment, note: Text, event: Event }

// A cancelled collection keeps its cows and its settlements, since `collect` may bring it back.
pub data Collection {
  out: Set<Cow> = Set(),
  settled: Set<Settlement> = Set(),
  is_cancelled: Bool = false,
}

// Each collection is identified by its moment.
pub type Collections = Map<Moment, Collection>

// The collections whose times `keep` accepts, as these events leave them.
pub fn replay(log: [Logged], keep: fn(Moment) -> Bool) -> Collections {
  var collections = Map<Moment, Collection>()
  for logged in log {
    time = logged.event.collection
    if keep(time) {
      collections.get_or_insert(time, Collection {}).apply(logged.event.update)
    }
  }

  collections
}

fn Collection.apply(edit self, update: Update) {
  match update {
    :collect(_, kept_out, milked_in) => {
      @is_cancelled = false
      @out.extend(kept_out)
      for cow in milked_in { @out.swap_remove(cow) }
    }
    :settle(settlements) => @settled.extend(settlements)
    :cancel => @is_cancelled = true
  }
}
