// What each command does. Each checks its arguments, uses the store and returns the text to print.
// This file has their ways into the store: creating it, opening it and committing to it.
part commands/treatments, commands/collections, commands/questions
part commands/arguments, commands/warnings

import cli
import io
import system
import unicode
import zone { Zone }
import ./changes
import ./doubt
import ./herd { Change, Entry, Herd, Number }
import ./notation { format_time }
import ./period { Span }
import ./report
import ./spelling
import ./store
import ./treatment { Amendment, Correction, Cow, Dose, Hours }

// The store's folder, and the zone in which times are typed and printed.
pub data Farm { folder: Path, local: Zone }

pub fn Farm.init(self) -> Text {
  if store.create(@folder) { "Created an empty store.\n" } else { "The store already exists.\n" }
}

// Returns the records, and the last recording time that counts. With no `known`, they all count.
fn Farm.open(self, known: Moment?) -> (Herd, Moment) {
  // It reads this farm's store, and only answers as of a time that can't gain a record unless the
  // clock is set back.
  claim if succeeds {
    any store.snapshot(folder) returned seen {
      folder == @folder
        and identical(result.0, seen.herd)
        and result.1 == (known else seen.herd.last_recorded)
        and seen.herd.is_final(result.1, seen.now)
    }
  }

  // "Now", and any time that has passed, are never refused.
  claim every store.snapshot(_) returned seen {
    if known is none or (known is some(time) and time < seen.now) { succeeds }
  }

  store.Snapshot { herd, now } = store.snapshot(@folder)
  @warn_of_clock_behind(herd, now)
  cutoff = known else herd.last_recorded
  if not herd.is_final(cutoff, now) {
    fail BadArgument {
      message: "{format_time(cutoff, @local)} hasn't come yet, so what's known then may still change",
    }
  }

  (herd, cutoff)
}

// The options of every command that records something.
pub data Recording is cli.Cli {
  note: Text = "",      // a remark for the history
  despite_clock: Bool,  // record it even if the clock is behind the last record
}

pub data BadClock { message: Text }

// Commits what `plan` returns. Returns the records as they then stand, and whether they changed.
fn Farm.commit<E>(self, recording: Recording, plan: fn(Herd) -> Change? fails E) -> (Herd, Bool) {
  Recording { note, despite_clock } = recording
  var is_changed = false
  store.Snapshot { herd, now } = store.change(@folder, note, despite_clock, before => {
    change = plan(before)
    is_changed = change is not none
    change
  }) catch store.ClockBehind(e) {
    fail @bad_clock(e)
  }

  @warn_of_clock_behind(herd, now)
  (herd, is_changed)
}

fn Farm.outcome(self, herd: Herd, is_changed: Bool) -> Text {
  if is_changed {
    "Recorded at {format_time(herd.last_recorded, @local)}.\n"
  } else {
    "Nothing was recorded, as the store already says so.\n"
  }
}

fn Farm.bad_clock(self, behind: store.ClockBehind) -> BadClock {
  (now, last) = (format_time(behind.now, @local), format_time(behind.last_recorded, @local))
  BadClock {
    message: "the clock, at {now}, is behind the last record, at {last}, so nothing was recorded. "
      + "Check the clock, or add --despite-clock to record this anyway",
  }
}
