// Every version of every treatment, all that was recorded of collections, and what was known of
// them at any time.
part herd/commits, herd/treatments, herd/collections, herd/lemmas

import bytes { Bytes }
import ./collection { Collections, Event, RecordedEvent, Settlement }
import ./doubt { Doubt }
import ./treatment { Cow, Treatment }

// Treatments are numbered from 1, in the order that they were recorded.
pub type Number = Int where it >= 1

pub type Action = treated | released | held | amended | retracted

// A change holds the treatment as it turned out, and not the request. So a newer program with other
// rules for corrections still gives the same answers about the past.
pub type Change =
  | add(List<Treatment>)
  | revise(Number, Action, Treatment)
  | collection_events(List<Event>)
  | amend_all(List<Entry>)

// Stores have always had that case under this name.
pub Change is Bytes { collection_events as "log" }

// What one command recorded.
pub data Commit { recorded: Moment, note: Text = "", change: Change }

pub Commit is Bytes { is_saved = true }

// A treatment as it was known from `recorded` until its next version.
pub data Version { recorded: Moment, note: Text, action: Action, treatment: Treatment }

pub data Entry { number: Number, treatment: Treatment }

// Treatment n's versions are `histories[n - 1]`, oldest first. `events` has what was done to
// collections, also oldest first. `commits` is all that was applied.
pub type Herd {
  pub readonly histories: List<List<Version>> = [],
  pub readonly events: List<RecordedEvent> = [],
  pub readonly last_recorded: Moment = Moment.epoch(),
  pub readonly commits: ProofOnly<List<Commit>> = proof_only([]),
}
  // It has just the versions that its commits record.
  claim every number: Number, version: Version {
    @knew(number, version, @last_recorded) == has_version(@commits, number, version)
  }

  claim is_sound(@commits)
    and @histories.size == count_treatments(@commits)
    and @last_recorded == last_time(@commits)

  claim every history in @histories {
    every version in history { version.recorded <= @last_recorded }
  }

  claim every history in @histories { is_oldest_first(history) }

  // It has just the events that its commits record, in the same order.
  claim @events == all_events_in(@commits)
  claim every row in @events { row.recorded <= @last_recorded }
  claim every j in 0..@events.size {
    every i in 0..j { @events[i].recorded <= @events[j].recorded }
  }

  // No method changes what was known at or before the last recording time.
  claim every method {
    every known: Moment {
      if known <= old @last_recorded {
        knew_the_same(old self, self, known)
          and @known_events(known) == (old self).known_events(known)
      }
    }
  }

pub fn Herd.new() -> Herd {
  claim result.commits.is_empty()

  Herd {}
}

// Whether this version of the treatment had been recorded by that time.
pub spec fn Herd.knew(self, number: Number, version: Version, known: Moment) -> Bool {
  number <= @histories.size and @histories[number - 1].has(version) and version.recorded <= known
}

pub spec fn knew_the_same(a: Herd, b: Herd, known: Moment) -> Bool {
  every number: Number, version: Version {
    a.knew(number, version, known) == b.knew(number, version, known)
  }
}

spec fn is_oldest_first(versions: [Version]) -> Bool {
  every j in 0..versions.size {
    every i in 0..j { versions[i].recorded < versions[j].recorded }
  }
}
