// What each command does. Each checks its arguments, uses the store and returns the text to print.
import cli
import io
import system
import unicode
import zone { Zone }
import ./changes
import ./doubt
import ./herd { Change, Entry, Herd, Number }
import ./notation { format_time }
import ./period { Span }
import ./report
import ./spelling
import ./store
import ./treatment { Amendment, Correction, Cow, Dose, Hours }

pub data BadArgument { message: Text }
pub data BadClock { message: Text }
pub data NoCollection { message: Text }

// The store's folder, and the zone in which times are typed and printed.
pub data Farm { folder: Path, local: Zone }

// The options of every command that records something.
pub data Recording is cli.Cli {
  note: Text = "",      // a remark for the history
  despite_clock: Bool,  // record it even if the clock is behind the last record
}

pub fn Farm.init(self) -> Text {
  if store.create(@folder) { "Created an empty store.\n" } else { "The store already exists.\n" }
}

pub data Treat {
  medicine: Text,  // what she was given
  given: Text,     // when she was given it
  withhold: Text,  // how long to keep her milk out, such as 96h or 4d
  recording: Recording,
}

pub Treat is cli.Cli {
  medicine as "--medicine NAME"
  given as "--given TIME"
  withhold as "--withhold LENGTH"
}

pub fn Farm.treat(self, cows: [Text], options: Treat) -> Text {
  refuse_stray_word(cows)
  medicine = read_medicine(options.medicine)
  given = @read_time("--given", options.given)
  hours = read_hours(options.withhold)
  doses = cows.map(cow => Dose { cow: read_cow(cow), medicine, given, hours })
  refuse_late_end(given, hours)
  @warn_of_future_dose(given)

  wanted = Set.of(doses)
  @commit_and_show_treatments(
    options.recording,
    herd => changes.to_treat(herd, doses),
    entry => wanted.has(entry.treatment.dose) and entry.treatment.is_as_entered(),
  )
}

pub data Release {
  start: Text,  // the first moment at which this treatment doesn't withhold
  end: Text?,   // when the rest of its period resumes. Without this, it doesn't
  recording: Recording,
}

pub Release is cli.Cli {
  start as "--from TIME"
  end as "--until TIME"
}

pub fn Farm.release(self, number: Number, options: Release) -> Text {
  end = if options.end is some(text) { @read_time("--until", text) } else { notation.latest }
  @correct_one_treatment(
    number,
    :release(span_of(@read_time("--from", options.start), end)),
    options.recording,
  )
}

pub data Hold {
  start: Text,  // the first moment to withhold
  end: Text,    // when the hold ends
  recording: Recording,
}

pub Hold is cli.Cli {
  start as "--from TIME"
  end as "--until TIME"
}

pub fn Farm.hold(self, number: Number, options: Hold) -> Text {
  part = span_of(@read_time("--from", options.start), @read_time("--until", options.end))
  @correct_one_treatment(number, :hold(part), options.recording)
}

pub data Amend {
  cow: Text?,       // the cow that was really treated
  medicine: Text?,  // what she was really given
  given: Text?,     // when she was really given it
  withhold: Text?,  // the right length of the period
  reset: Bool,      // discard earlier releases and holds
  recording: Recording,
} where reset or [cow, medicine, given, withhold].any(fact => fact is not none), "say what to amend"

pub Amend is cli.Cli {
  cow as "--cow COW"
  medicine as "--medicine NAME"
  given as "--given TIME"
  withhold as "--withhold LENGTH"
}

pub fn Farm.amend(self, number: Number, options: Amend) -> Text {
  amendment = Amendment {
    cow: options.cow.map(text => read_cow(text)),
    medicine: options.medicine.map(text => read_medicine(text)),
    given: options.given.map(text => @read_time("--given", text)),
    hours: options.withhold.map(text => read_hours(text)),
    reset: options.reset,
  }

  @correct_one_treatment(number, :amend(amendment), options.recording)
}

pub fn Farm.retract(self, number: Number, recording: Recording) -> Text {
  @correct_one_treatment(number, :retract, recording)
}

fn Farm.correct_one_treatment(
  self,
  number: Number,
  correction: Correction,
  recording: Recording,
) -> Text {
  @commit_and_show_treatments(
    recording,
    herd => {
      change = changes.to_correct(herd, number, correction)
      if change is some(:revise(_, :amended, amended)) {
        refuse_late_end(amended.dose.given, amended.dose.hours)
        @warn_of_future_dose(amended.dose.given)
      }

      change
    },
    entry => entry.number == number,
  )
}

pub data Relabel {
  medicine: Text,  // the medicine whose treatments to change
  withhold: Text,  // the right length of their periods
  start: Text?,    // only those given at or after this time
  recording: Recording,
}

pub Relabel is cli.Cli {
  medicine as "--medicine NAME"
  withhold as "--withhold LENGTH"
  start as "--from TIME"
}

pub fn Farm.relabel(self, options: Relabel) -> Text {
  selection = changes.Selection {
    medicine: spelling.key(read_medicine(options.medicine)),
    start: options.start.map(text => @read_time("--from", text)),
  }

  hours = read_hours(options.withhold)
  @commit_and_show_treatments(
    options.recording,
    herd => {
      change = changes.to_relabel(herd, selection, hours)
      if change is some(:amend_all(entries)) {
        for entry in entries { refuse_late_end(entry.treatment.dose.given, hours) }
      }

      change
    },
    entry => selection.has(entry.treatment),
  )
}

pub data Collect {
  kept_out: List<Text>,   // a cow that was kept out too
  milked_in: List<Text>,  // a cow that was milked in by mistake
  recording: Recording,
}

pub Collect is cli.Cli {
  kept_out as "--out COW"
  milked_in as "--in COW"
}

pub fn Farm.collect(self, texts: [Text], options: Collect) -> Text {
  times = @read_collections(texts)
  kept_out = Set.of(options.kept_out.map(text => read_cow(text)))
  milked_in = Set.of(options.milked_in.map(text => read_cow(text)))
  for cow in kept_out {
    if milked_in.has(cow) {
      fail BadArgument { message: "cow {cow} can't be both --out and --in" }
    }
  }

  now = Clock.now()
  (herd, is_changed) = @commit(options.recording, before => {
    if times.first_where(time => not before.is_final(time, now)) is some(time) {
      fail BadArgument {
        message: "{format_time(time, @local)} hasn't come yet, so it can't have been collected",
      }
    }

    changes.to_collect(before, times, kept_out, milked_in)
  })

  @outcome(herd, is_changed) + @collection_rows(herd, times)
}

// These are a Recording's options, but the note is required.
pub data Settle {
  note: Text,           // what was done about them
  despite_clock: Bool,  // record it even if the clock is behind the last record
}

pub Settle is cli.Cli { note as "--note TEXT" }

pub fn Farm.settle(self, texts: [Text], options: Settle) -> Text {
  times = @read_collections(texts)
  if unicode.trim(options.note).is_empty() { fail BadArgument { message: "--note can't be blank" } }

  recording = Recording { note: options.note, despite_clock: options.despite_clock }
  (herd, is_changed) = @commit_if_collected(recording, before => changes.to_settle(before, times))
  if not is_changed { return @outcome(herd, is_changed) }

  // The doubts that it settled are those that were open just before.
  var doubts = herd.open_doubts(times, herd.before_last_commit())
  for edit found in doubts { found.is_settled = true }
  @outcome(herd, is_changed) + report.doubts(doubts, @local)
}

pub fn Farm.cancel(self, texts: [Text], recording: Recording) -> Text {
  times = @read_collections(texts)
  (herd, is_changed) = @commit_if_collected(recording, before => changes.to_cancel(before, times))
  @outcome(herd, is_changed) + @collection_rows(herd, times)
}

// Like `commit`, for a plan that refuses a time that was never collected.
fn Farm.commit_if_collected(
  self,
  recording: Recording,
  plan: fn(Herd) -> Change? fails changes.NeverCollected,
) -> (Herd, Bool) {
  @commit(recording, plan) catch changes.NeverCollected(e) {
    time = format_time(e.time, @local)
    fail NoCollection { message: "no collection is on record at {time}, so nothing was recorded" }
  }
}

fn Farm.collection_rows(self, herd: Herd, times: [Moment]) -> Text {
  collections = herd.collections_at(times, herd.last_recorded)
  report.collections(collections, herd.doubts_in(collections, herd.last_recorded), @local)
}

pub data Question {
  known: Text = "now",  // answer as known now, then (at the collection) or at a TIME
}

pub Question is cli.Cli { known as "--known WHEN" }

// Whether `cutoff` is the moment that `--known` names with "now" or a time. "Now" has to count
// every record, even if the clock is behind them.
spec fn Farm.is_cutoff(self, cutoff: Moment, known: Str, herd: Herd) -> Bool {
  if known == "now" { cutoff == herd.last_recorded } else { @was_typed(known, cutoff) }
}

spec fn Farm.was_typed(self, text: Str, moment: Moment) -> Bool {
  any notation.parse_time(typed, local) returned parsed {
    typed == text and identical(local, @local) and parsed == moment
  }
}

spec fn was_chosen(option: Text?, cow: Cow?) -> Bool {
  if option is some(text) {
    cow is not none and notation.parse_cow(text) == cow
  } else {
    cow is none
  }
}

pub fn Farm.withheld(self, collection_text: Str, options: Question) -> Text {
  // It reports on the collection that was asked about, as known now, then or at the time given.
  claim if succeeds {
    any report.withheld(entries, collection, _, _) returned _ {
      @was_typed(collection_text, collection)
        and any Farm.open(_, _) returned (herd, cutoff) {
          entries == herd.withheld(collection, cutoff)
            and if options.known == "then" {
              cutoff == collection
            } else {
              @is_cutoff(cutoff, options.known, herd)
            }
        }
    }
  }

  collection = @read_time("the collection", collection_text)
  known = if options.known == "then" { some(collection) } else { @read_known(options.known) }
  (herd, cutoff) = @open(known)
  report.withheld(herd.withheld(collection, cutoff), collection, known, @local)
}

pub data Filter {
  cow: Text?,           // only this cow's treatments
  known: Text = "now",  // answer as known now or at a TIME
}

pub Filter is cli.Cli {
  cow as "--cow COW"
  known as "--known WHEN"
}

pub fn Farm.list(self, options: Filter) -> Text {
  // It reports on the cow that was asked about, as known now or at the time given.
  claim if succeeds {
    any report.treatments(entries, _) returned _ {
      any Farm.open(_, _) returned (herd, cutoff) {
        @is_cutoff(cutoff, options.known, herd) and any cow: Cow? {
          was_chosen(options.cow, cow) and entries == herd.list(cow, cutoff)
        }
      }
    }
  }

  cow = read_chosen_cow(options.cow)
  (herd, cutoff) = @open(@read_known(options.known))
  entries = herd.list(cow, cutoff)
  "{entries.size.with_noun("treatment", "treatments")}.\n" + report.treatments(entries, @local)
}

pub fn Farm.history(self, options: Filter) -> Text {
  // It reports on the cow that was asked about, as known now or at the time given.
  claim if succeeds {
    any report.history(versions, _) returned _ {
      any Farm.open(_, _) returned (herd, cutoff) {
        @is_cutoff(cutoff, options.known, herd) and any cow: Cow? {
          was_chosen(options.cow, cow) and versions == herd.history(cow, cutoff)
        }
      }
    }
  }

  cow = read_chosen_cow(options.cow)
  (herd, cutoff) = @open(@read_known(options.known))
  report.history(herd.history(cow, cutoff), @local)
}

pub data Doubts {
  all: Bool,            // list the settled ones too
  known: Text = "now",  // answer as known now or at a TIME
}

pub Doubts is cli.Cli { known as "--known WHEN" }

pub fn Farm.doubts(self, options: Doubts) -> Text {
  // It reports every open doubt, and the settled ones only if asked, as known now or at the time
  // given.
  claim if succeeds {
    any report.in_doubt(shown, _, _) returned _ {
      any Farm.open(_, _) returned (herd, cutoff) {
        @is_cutoff(cutoff, options.known, herd)
          and shown == herd.doubts(cutoff).filter(found => options.all or not found.is_settled)
      }
    }
  }

  known = @read_known(options.known)
  (herd, cutoff) = @open(known)
  var doubts = herd.doubts(cutoff)
  doubts.retain(found => options.all or not found.is_settled)
  report.in_doubt(doubts, known, @local)
}

pub data Listing {
  history: Bool,        // list all that collect, settle and cancel recorded, oldest first
  known: Text = "now",  // answer as known now or at a TIME
}

pub Listing is cli.Cli { known as "--known WHEN" }

pub fn Farm.collections(self, options: Listing) -> Text {
  // It reports the collections and their doubts, or their history, as known now or at the time
  // given.
  claim if succeeds {
    any Farm.open(_, _) returned (herd, cutoff) {
      @is_cutoff(cutoff, options.known, herd)
        and if options.history {
          any report.log(records, _) returned _ { records == herd.logged(cutoff) }
        } else {
          any report.collections(shown, doubts, _) returned _ {
            identical(shown, herd.collections(cutoff)) and doubts == herd.doubts(cutoff)
          }
        }
    }
  }

  (herd, cutoff) = @open(@read_known(options.known))
  if options.history { return report.log(herd.logged(cutoff), @local) }

  collections = herd.collections(cutoff)
  "{collections.size.with_noun("collection", "collections")}.\n"
    + report.collections(collections, herd.doubts_in(collections, cutoff), @local)
}

// Returns the records, and the last recording time that counts. With no `known`, they all count.
fn Farm.open(self, known: Moment?) -> (Herd, Moment) {
  // It reads this farm's store, and only answers as of a time that can't gain a record unless the
  // clock is set back.
  claim if succeeds {
    any store.snapshot(folder) returned seen {
      folder == @folder
        and identical(result.0, seen.herd)
        and result.1 == (known else seen.herd.last_recorded)
        and seen.herd.is_final(result.1, seen.now)
    }
  }

  // "Now", and any time that has passed, are never refused.
  claim every store.snapshot(_) returned seen {
    if known is none or (known is some(time) and time < seen.now) { succeeds }
  }

  store.Snapshot { herd, now } = store.snapshot(@folder)
  @warn_of_clock_behind(herd, now)
  cutoff = known else herd.last_recorded
  if not herd.is_final(cutoff, now) {
    fail BadArgument {
      message: "{format_time(cutoff, @local)} hasn't come yet, so what's known then may still change",
    }
  }

  (herd, cutoff)
}

// `is_shown` picks the treatments that the command was about. It warns if they open any doubts.
fn Farm.commit_and_show_treatments<E>(
  self,
  recording: Recording,
  plan: fn(Herd) -> Change? fails E,
  is_shown: fn(Entry) -> Bool,
) -> Text {
  (herd, is_changed) = @commit(recording, plan)
  shown = herd.entries(herd.last_recorded, _ => true).filter(is_shown)
  if is_changed { warn_of_doubts(herd, shown) }
  @outcome(herd, is_changed) + report.treatments(shown, @local)
}

// Commits what `plan` returns. Returns the records as they then stand, and whether they changed.
fn Farm.commit<E>(self, recording: Recording, plan: fn(Herd) -> Change? fails E) -> (Herd, Bool) {
  Recording { note, despite_clock } = recording
  var is_changed = false
  store.Snapshot { herd, now } = store.change(@folder, note, despite_clock, before => {
    change = plan(before)
    is_changed = change is not none
    change
  }) catch store.ClockBehind(e) {
    fail @bad_clock(e)
  }

  @warn_of_clock_behind(herd, now)
  (herd, is_changed)
}

fn Farm.outcome(self, herd: Herd, is_changed: Bool) -> Text {
  if is_changed {
    "Recorded at {format_time(herd.last_recorded, @local)}.\n"
  } else {
    "Nothing was recorded, as the store already says so.\n"
  }
}

fn refuse_late_end(given: Moment, hours: Hours) {
  if given + 1h * hours >= notation.latest {
    fail BadArgument { message: "the period has to end before 9999-12-30" }
  }
}

fn Farm.warn_of_future_dose(self, given: Moment) {
  if given <= Clock.now() { return }
  time = format_time(given, @local)
  warn("{time} hasn't come yet, and this treatment withholds nothing until then")
}

// `entries` has every treatment that the last commit added or corrected.
fn warn_of_doubts(herd: Herd, entries: [Entry]) {
  count = doubt.opened_in(
    entries,
    herd.collections(herd.last_recorded),
    number => herd.treatment(number, herd.before_last_commit()),
  ).size
  if count == 0 { return }
  warn("this puts {count.with_noun("collection", "collections")} in doubt. Run doubts to see which")
}

fn Farm.warn_of_clock_behind(self, herd: Herd, now: Moment) {
  if now >= herd.last_recorded { return }
  last = format_time(herd.last_recorded, @local)
  warn(
    "the clock is behind the last record, at {last}, so recording times may be too early or too late"
  )
}

fn Farm.bad_clock(self, behind: store.ClockBehind) -> BadClock {
  (now, last) = (format_time(behind.now, @local), format_time(behind.last_recorded, @local))
  BadClock {
    message: "the clock, at {now}, is behind the last record, at {last}, so nothing was recorded. "
      + "Check the clock, or add --despite-clock to record this anyway",
  }
}

fn warn(message: Str) { io.print_error("herd: warning: {message}") }

fn Farm.read_time(self, name: Str, text: Str) -> Moment {
  notation.parse_time(text, @local) catch problem {
    fail BadArgument { message: "{name} {problem.message}" }
  }
}

// Returns the times in order, each once.
fn Farm.read_collections(self, texts: [Text]) -> List<Moment> {
  var times = texts.map(text => @read_time("a collection", text))
  times.sort()
  times.dedup()
  times
}

fn Farm.read_known(self, text: Str) -> Moment? {
  claim if succeeds {
    if result is some(time) { text != "now" and @was_typed(text, time) } else { text == "now" }
  }

  if text == "now" { none } else { @read_time("--known", text) }
}

fn span_of(start: Moment, end: Moment) -> Span {
  if start >= end {
    fail BadArgument { message: "--from has to be before --until" }
  }

  Span { start, end }
}

fn read_hours(text: Str) -> Hours {
  notation.parse_hours(text) else fail BadArgument {
    message: "--withhold has to be whole days and hours, such as 96h, 4d or 4d12h, up to 10000000h",
  }
}

fn read_cow(text: Str) -> Cow {
  notation.parse_cow(text) else fail BadArgument {
    message: if notation.has_comma(text) {
      "a cow's tag can't have a comma. Name each cow separately"
    } else {
      "a cow's tag can't be blank or have control or invisible characters"
    },
  }
}

// cli takes an operand from anywhere, so the 12h of `--withhold 4d 12h` is among `treat`'s cows. It
// keeps them in the order that they were typed, and each word before the first option is one. So if
// n words come before that option, they're the first n cows, and the next cow is the first stray.
fn refuse_stray_word(cows: [Text]) {
  words = Env.args()[2..]  // These follow the store and the command.
  count_before_options =
    words.find_where(word => word.starts_with("--")) else panic("treat needs options")
  stray = cows.get(count_before_options) else return
  fail BadArgument {
    message: "\"{stray}\" isn't an option or its value, so nothing was recorded. "
      + "Put the cows before the options, and quotes around a value that has a space",
  }
}

fn read_chosen_cow(option: Text?) -> Cow? {
  claim if succeeds { was_chosen(option, result) }

  option.map(text => read_cow(text))
}

fn read_medicine(text: Str) -> Text {
  if spelling.is_blank(text) { fail BadArgument { message: "--medicine can't be blank" } }
  unicode.trim(text)
}
