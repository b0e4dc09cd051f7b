// Every version of every treatment, all that was recorded of collections, and what was known of
// them at any time.
import bytes { Bytes }
import ./collection { Collections, Event, RecordedEvent, Settlement }
import ./doubt { Doubt }
import ./treatment { Cow, Treatment }

// Treatments are numbered from 1, in the order that they were recorded.
pub type Number = Int where it >= 1

pub type Action = treated | released | held | amended | retracted

// A change holds the treatment as it turned out, and not the request. So a later release with other
// rules for corrections still gives the same answers about the past.
pub type Change =
  | add(List<Treatment>)
  | revise(Number, Action, Treatment)
  | collection_events(List<Event>)
  | amend_all(List<Entry>)

// Stores have always had that case under this name.
pub Change is Bytes { collection_events as "log" }

// What one command recorded.
pub data Commit { recorded: Moment, note: Text = "", change: Change }

pub Commit is Bytes { is_saved = true }

// A treatment as it was known from `recorded` until its next version.
pub data Version { recorded: Moment, note: Text, action: Action, treatment: Treatment }

pub data Entry { number: Number, treatment: Treatment }

// Treatment n's versions are `histories[n - 1]`, oldest first. `events` has what was done to
// collections, also oldest first. `commits` is all that was applied.
pub type Herd {
  pub readonly histories: List<List<Version>> = [],
  pub readonly events: List<RecordedEvent> = [],
  pub readonly last_recorded: Moment = Moment.epoch(),
  pub readonly commits: ProofOnly<List<Commit>> = proof_only([]),
}
  // It has just the versions that its commits record.
  claim every number: Number, version: Version {
    @knew(number, version, @last_recorded) == has_version(@commits, number, version)
  }

  claim is_sound(@commits)
    and @histories.size == count_treatments(@commits)
    and @last_recorded == last_time(@commits)

  claim every history in @histories {
    every version in history { version.recorded <= @last_recorded }
  }

  claim every history in @histories { is_oldest_first(history) }

  // It has just the events that its commits record, in the same order.
  claim @events == all_events_in(@commits)
  claim every row in @events { row.recorded <= @last_recorded }
  claim every j in 0..@events.size {
    every i in 0..j { @events[i].recorded <= @events[j].recorded }
  }

  // No method changes what was known at or before the last recording time.
  claim every method {
    every known: Moment {
      if known <= old @last_recorded {
        knew_the_same(old self, self, known)
          and @known_events(known) == (old self).known_events(known)
      }
    }
  }

pub type InvalidCommit = out_of_order | unknown_treatment | bad_numbers

pub fn Herd.new() -> Herd {
  claim result.commits.is_empty()

  Herd {}
}

fn version_at(history: [Version], known: Moment) -> read Version? {
  history.last_where(version => version.recorded <= known)
}

// Whether this version of the treatment had been recorded by that time.
pub spec fn Herd.knew(self, number: Number, version: Version, known: Moment) -> Bool {
  number <= @histories.size and @histories[number - 1].has(version) and version.recorded <= known
}

pub spec fn knew_the_same(a: Herd, b: Herd, known: Moment) -> Bool {
  every number: Number, version: Version {
    a.knew(number, version, known) == b.knew(number, version, known)
  }
}

spec fn Herd.is_newest(self, number: Number, version: Version, known: Moment) -> Bool {
  @knew(number, version, known) and every other: Version {
    if @knew(number, other, known) { other.recorded <= version.recorded }
  }
}

pub fn Herd.treatment(self, number: Number, known: Moment) -> Treatment? {
  // It's the newest of the versions that had been recorded, if there were any.
  claim every version: Version {
    if @is_newest(number, version, known) { result == version.treatment }
  }

  claim (result is none) == every version: Version { not @knew(number, version, known) }

  history = try @histories.get(number - 1)
  (try version_at(history, known)).treatment
}

// The time to put on the next commit. It's later than all the others even if the clock has gone
// back, or the commit would be filed behind the versions that it corrects.
pub fn Herd.next_recorded(self, now: Moment) -> Moment {
  // It's the clock's time whenever that can be, and is never backdated.
  claim if now > @last_recorded { result == now } else { result == @last_recorded + 1us }

  max(now, @last_recorded + 1us)
}

// The time at which all was known but the last commit. No two commits share a microsecond.
pub fn Herd.before_last_commit(self) -> Moment { @last_recorded - 1us }

// Whether nothing more can be added to what was known at that time.
pub fn Herd.is_final(self, known: Moment, now: Moment) -> Bool {
  // Unless the clock goes back, every later commit is recorded after a final time.
  claim every later: Moment {
    if result and later >= now and @next_recorded(later) > @last_recorded {
      @next_recorded(later) > known
    }
  }

  known < now or known <= @last_recorded
}

// Whether the commit records this version, in a herd that had `count` treatments.
spec fn records(commit: Commit, count: Int, number: Number, version: Version) -> Bool {
  version.recorded == commit.recorded and version.note == commit.note and match commit.change {
    :add(treatments) =>
      version.action == :treated and treatments.get(number - count - 1) == version.treatment
    :revise(revised, action, treatment) =>
      number == revised and version.action == action and version.treatment == treatment
    :collection_events(_) => false
    :amend_all(entries) =>
      version.action == :amended and entries.has(Entry { number, treatment: version.treatment })
  }
}

spec fn count_treatments(commits: [Commit]) -> Int {
  commits.sum(commit => if commit.change is :add(treatments) { treatments.size } else { 0 })
}

spec fn last_time(commits: [Commit]) -> Moment { commits.last()?.recorded else Moment.epoch() }

spec fn has_version(commits: [Commit], number: Number, version: Version) -> Bool {
  last = commits.last() else return false
  earlier = commits[..commits.size - 1]
  has_version(earlier, number, version) or records(last, count_treatments(earlier), number, version)
}

spec fn events_recorded_by(commit: Commit) -> [RecordedEvent] {
  :collection_events(events) = commit.change else return []
  events.map(event => RecordedEvent { recorded: commit.recorded, note: commit.note, event })
}

spec fn all_events_in(commits: [Commit]) -> [RecordedEvent] {
  last = commits.last() else return []
  all_events_in(commits[..commits.size - 1]) + events_recorded_by(last)
}

pub spec fn are_in_order(entries: [Entry], count: Int) -> Bool {
  every j in 0..entries.size {
    entries[j].number <= count and every i in 0..j { entries[i].number < entries[j].number }
  }
}

// Whether the change only corrects treatments that exist, each once and in order of number.
pub spec fn fits(change: Change, count: Int) -> Bool {
  match change {
    :revise(number, _, _) => number <= count
    :amend_all(entries) => (every entry in entries { entry.number <= count })
      and every i in 1..entries.size { entries[i - 1].number < entries[i].number }
    :add(_) | :collection_events(_) => true
  }
}

spec fn corrects(change: Change, number: Number) -> Bool {
  match change {
    :revise(revised, _, _) => revised == number
    :amend_all(entries) => any entry in entries { entry.number == number }
    :add(_) | :collection_events(_) => false
  }
}

spec fn can_follow(earlier: [Commit], commit: Commit) -> Bool {
  commit.recorded > last_time(earlier) and fits(commit.change, count_treatments(earlier))
}

// Whether each commit is later than the one before, and only revises treatments that exist.
pub spec fn is_sound(commits: [Commit]) -> Bool {
  every i, commit in commits { can_follow(commits[..i], commit) }
}

pub fn Herd.apply(edit self, commit: Commit) {
  claim succeeds == is_sound(old @commits + [commit])
  claim if succeeds { @commits == old @commits + [commit] }
  claim fails
    == (commit.recorded <= old @last_recorded or not fits(commit.change, old @histories.size))
  claim if fails { identical(self, old self) } else { @last_recorded == commit.recorded }

  // What was known earlier stays as it was.
  claim every number: Number, known: Moment {
    if known < commit.recorded {
      @treatment(number, known) == (old self).treatment(number, known)
    }
  }

  claim every known: Moment {
    if known < commit.recorded { knew_the_same(old self, self, known) }
  }

  claim every known: Moment {
    if known < commit.recorded { @known_events(known) == (old self).known_events(known) }
  }

  // Treatments and corrections leave the collections alone, and the other way round.
  claim if succeeds { @events == old @events + events_recorded_by(commit) }
  claim if commit.change is :collection_events(_) { @histories == old @histories }

  // The history gains the commit's versions, with its time and its note, and loses none.
  claim if succeeds {
    every number: Number, version: Version {
      @knew(number, version, commit.recorded)
        == ((old self).knew(number, version, commit.recorded)
          or records(commit, old @histories.size, number, version))
    }
  }

  // A correction is known from when it's recorded, and touches no other treatment.
  claim if succeeds and commit.change is :revise(revised, _, treatment) {
    every number: Number, known: Moment {
      @treatment(number, known)
        == if number == revised and known >= commit.recorded {
          some(treatment)
        } else {
          (old self).treatment(number, known)
        }
    }
  }

  // Several amendments all take effect at once.
  claim if succeeds and commit.change is :amend_all(entries) {
    every entry in entries { @treatment(entry.number, commit.recorded) == entry.treatment }
  }

  // A treatment that the commit doesn't name never changes.
  claim every number: Number, known: Moment {
    if number <= old @histories.size and not corrects(commit.change, number) {
      @treatment(number, known) == (old self).treatment(number, known)
    }
  }

  // A cow that another treatment withholds stays withheld, whatever is done to this one.
  claim every number: Number, collection: Moment, known: Moment {
    if not corrects(commit.change, number) {
      if (old self).treatment(number, known) is some(other) and other.withholds(collection) {
        @withheld(collection, known).any(entry => entry.treatment.dose.cow == other.dose.cow)
      }
    }
  }

  // New treatments get the next numbers, and touch none of the others.
  claim if succeeds and commit.change is :add(treatments) {
    @histories.size == old @histories.size + treatments.size
      and @histories[..old @histories.size] == old @histories
      and every i, treatment in treatments {
        @treatment(old @histories.size + i + 1, commit.recorded) == treatment
      }
  }

  (recorded, note) = (commit.recorded, commit.note)
  if recorded <= @last_recorded { fail InvalidCommit.out_of_order }
  match commit.change {
    :add(treatments) => for treatment in treatments {
      @histories.push([Version { recorded, note, action: :treated, treatment }])
    }
    :revise(number, action, treatment) => {
      if number > @histories.size { fail InvalidCommit.unknown_treatment }
      @histories[number - 1].push(Version { recorded, note, action, treatment })
    }
    :collection_events(events) =>
      @events.append(events.map(event => RecordedEvent { recorded, note, event }))
    :amend_all(entries) => {
      check_numbers(entries, @histories.size)
      add_amendments(edit @histories, entries, recorded, note)
    }
  }

  @last_recorded = recorded
  @commits = proof_only(@commits + [commit])
}

// They have to rise, so that no treatment gets two versions with one recording time.
fn check_numbers(entries: [Entry], count: Int) {
  claim succeeds == are_in_order(entries, count)

  for index, entry in entries {
    if entry.number > count { fail InvalidCommit.unknown_treatment }
    if index > 0 and entries[index - 1].number >= entry.number { fail InvalidCommit.bad_numbers }
  }
}

// Whether each entry's history has gained its amendment, and the others are as they were.
spec fn has_gained(
  before: [List<Version>],
  after: [List<Version>],
  entries: [Entry],
  recorded: Moment,
  note: Text,
) -> Bool {
  after.size == before.size and every index in 0..before.size {
    after[index]
      == if entries.first_where(entry => entry.number == index + 1) is some(entry) {
        before[index] + [Version { recorded, note, action: :amended, treatment: entry.treatment }]
      } else {
        before[index]
      }
  }
}

fn add_amendments(
  edit histories: List<List<Version>>,
  entries: [Entry],
  recorded: Moment,
  note: Text,
) {
  proved require are_in_order(entries, histories.size)
  claim has_gained(old histories, histories, entries, recorded, note)

  for Entry { number, treatment } in entries {
    histories[number - 1].push(Version { recorded, note, action: :amended, treatment })
  }
}

// The treatments that `keep` accepts, each as it was known at that time, in order of number.
pub fn Herd.entries(self, known: Moment, keep: fn(Treatment) -> Bool) -> List<Entry> {
  claim every entry in result {
    @treatment(entry.number, known) == entry.treatment and keep(entry.treatment)
  }

  claim every number: Number {
    if @treatment(number, known) is some(treatment) and keep(treatment) {
      result.has(Entry { number, treatment })
    }
  }

  claim every i in 1..result.size { result[i - 1].number < result[i].number }

  var found = List<Entry>()
  for index, history in @histories {
    invariant every entry in found {
      entry.number <= index
        and @treatment(entry.number, known) == entry.treatment
        and keep(entry.treatment)
    }

    invariant every number: Number {
      if number <= index and @treatment(number, known) is some(treatment) and keep(treatment) {
        found.has(Entry { number, treatment })
      }
    }

    if version_at(history, known) is some(version) and keep(version.treatment) {
      found.push(Entry { number: index + 1, treatment: version.treatment })
    }
  }

  found
}

// The treatments of one cow or of all, as they were known at that time.
pub fn Herd.list(self, cow: Cow?, known: Moment) -> List<Entry> {
  // It has just those, retracted or not, each once and in order of number.
  claim every entry: Entry {
    result.has(entry)
      == (@treatment(entry.number, known) == entry.treatment
        and (cow is none or cow == entry.treatment.dose.cow))
  }

  claim every i in 1..result.size { result[i - 1].number < result[i].number }

  @entries(known, treatment => cow is none or treatment.dose.cow == cow)
}

spec fn Herd.was_hers(self, number: Number, cow: Cow?, known: Moment) -> Bool {
  any version: Version {
    @knew(number, version, known) and (cow is none or cow == version.treatment.dose.cow)
  }
}

spec fn comes_before(a: (Number, Version), b: (Number, Version)) -> Bool {
  a.1.recorded < b.1.recorded or (a.1.recorded == b.1.recorded and a.0 < b.0)
}

// The versions recorded by that time of each treatment that was the cow's in any of them. So her
// history shows where a treatment went if it was moved to another cow.
pub fn Herd.history(self, cow: Cow?, known: Moment) -> List<(Number, Version)> {
  // It has just those versions, each once, oldest first, and in order of number within a commit.
  claim every number: Number, version: Version {
    result.has((number, version))
      == (@knew(number, version, known) and @was_hers(number, cow, known))
  }

  claim every i in 1..result.size { comes_before(result[i - 1], result[i]) }

  var found = List<(Number, Version)>()
  for index in 0..@histories.size {
    invariant every number: Number, version: Version {
      found.has((number, version))
        == (number <= index and @knew(number, version, known) and @was_hers(number, cow, known))
    }

    // The sort below is stable, so this decides the order within a commit.
    invariant is_by_number(found)

    add_versions(edit found, index + 1, @versions_if_hers(index + 1, cow, known))
  }

  found.sort_by(((_, version)) => version.recorded)
  found
}

fn Herd.versions_if_hers(self, number: Number, cow: Cow?, known: Moment) -> List<Version> {
  require number <= @histories.size
  claim every version: Version {
    result.has(version) == (@knew(number, version, known) and @was_hers(number, cow, known))
  }

  claim is_oldest_first(result)

  versions = @histories[number - 1].filter(version => version.recorded <= known)
  if versions.any(version => cow is none or version.treatment.dose.cow == cow) {
    versions
  } else {
    []
  }
}

spec fn is_oldest_first(versions: [Version]) -> Bool {
  every j in 0..versions.size {
    every i in 0..j { versions[i].recorded < versions[j].recorded }
  }
}

spec fn is_by_number(rows: [(Number, Version)]) -> Bool {
  every j in 0..rows.size {
    every i in 0..j {
      rows[i].0 < rows[j].0 or (rows[i].0 == rows[j].0 and rows[i].1.recorded < rows[j].1.recorded)
    }
  }
}

fn add_versions(edit rows: List<(Number, Version)>, number: Number, take versions: List<Version>) {
  proved require is_by_number(rows), is_oldest_first(versions), every row in rows { row.0 < number }
  claim is_by_number(rows)
  claim every other: Number, version: Version {
    rows.has((other, version))
      == ((old rows).has((other, version)) or (other == number and (old versions).has(version)))
  }

  for version in take versions { rows.push((number, version)) }
}

// Whether this is the treatment's newest version among those recorded by `known`.
spec fn is_current(history: [Version], index: Int, known: Moment) -> Bool {
  0 <= index < history.size
    and history[index].recorded <= known
    and every later in index + 1..history.size { history[later].recorded > known }
}

spec fn keeps_out(version: Version, cow: Cow, collection: Moment) -> Bool {
  version.treatment.dose.cow == cow
    and not version.treatment.is_retracted
    and any span in version.treatment.period.spans { span.start <= collection < span.end }
}

// The treatments that kept milk out of a collection, as far as was known at that time.
pub fn Herd.withheld(self, collection: Moment, known: Moment) -> List<Entry> {
  // A cow is listed exactly when one of her periods, as it was then known, covers the collection.
  claim every cow: Cow {
    result.any(entry => entry.treatment.dose.cow == cow) == any history in @histories {
      any index, version in history {
        is_current(history, index, known) and keeps_out(version, cow, collection)
      }
    }
  }

  // It gives just the treatments that cover it, each in the version that was known.
  claim every entry in result {
    @treatment(entry.number, known) == entry.treatment and entry.treatment.withholds(collection)
  }

  claim every number: Number {
    if @treatment(number, known) is some(treatment) and treatment.withholds(collection) {
      result.has(Entry { number, treatment })
    }
  }

  claim every i in 1..result.size { result[i - 1].number < result[i].number }

  @entries(known, treatment => treatment.withholds(collection))
}

pub spec fn Herd.was_withheld_then(self, time: Moment, cow: Cow) -> Bool {
  any history in @histories { kept_out_then(history, history.size, time, cow) }
}

// Whether one of the first `count` versions was the newest at the collection, and withheld the cow.
spec fn kept_out_then(history: [Version], count: Int, time: Moment, cow: Cow) -> Bool {
  any index, version in history {
    index < count and is_current(history, index, time) and keeps_out(version, cow, time)
  }
}

pub spec fn has_cow(found: Map<Moment, Set<Cow>>, time: Moment, cow: Cow) -> Bool {
  found.get(time) is some(cows) and cows.has(cow)
}

// The cows that were withheld from each of these collections, as known at the collection itself. It
// reads the treatments once, where `withheld` would read them all for each collection.
pub fn Herd.withheld_then(self, times: [Moment]) -> Map<Moment, Set<Cow>> {
  proved require times.is_sorted()
  claim every time: Moment, cow: Cow {
    has_cow(result, time, cow) == (times.has(time) and @was_withheld_then(time, cow))
  }

  var found = Map<Moment, Set<Cow>>()
  for done, history in @histories {
    invariant every time: Moment, cow: Cow {
      has_cow(found, time, cow)
        == (times.has(time)
          and any seen in @histories[..done] { kept_out_then(seen, seen.size, time, cow) })
    }

    spec before_history = found
    for index, version in history {
      invariant every time: Moment, cow: Cow {
        has_cow(found, time, cow)
          == (has_cow(before_history, time, cow)
            or (times.has(time) and kept_out_then(history, index, time, cow)))
      }

      spec before_version = found
      withheld = version.treatment.withheld_among(times)
      for at, time in withheld {
        invariant every other: Moment, cow: Cow {
          has_cow(found, other, cow)
            == (has_cow(before_version, other, cow)
              or (withheld[..at].has(other)
                and is_current(history, index, other)
                and cow == version.treatment.dose.cow))
        }

        is_replaced = history.get(index + 1) is some(next) and next.recorded <= time
        if version.recorded <= time and not is_replaced {
          found.get_or_insert(time, Set()).add(version.treatment.dose.cow)
        }
      }
    }
  }

  found
}

// What had been recorded of collections by that time, oldest first.
pub fn Herd.known_events(self, known: Moment) -> [RecordedEvent] {
  claim result.is_prefix_of(@events)
  claim every i, row in @events { (i < result.size) == (row.recorded <= known) }

  @events[..@events.partition_point(row => row.recorded <= known)]
}

pub fn Herd.collections(self, known: Moment) -> Collections {
  collection.from_history(@known_events(known), _ => true)
}

// The doubts about these collections, from the treatments as they were known at that time.
pub fn Herd.doubts_in(self, collections: Collections, known: Moment) -> List<Doubt> {
  doubt.find(@list(none, known), collections)
}

// Whether the records at that time withheld the cow at a collection that she wasn't kept out of.
pub spec fn Herd.is_doubt(self, doubt: Doubt, known: Moment) -> Bool {
  events = @known_events(known)
  settlement = Settlement {
    number: doubt.number,
    cow: doubt.dose.cow,
    medicine: doubt.dose.medicine,
  }

  @treatment(doubt.number, known) is some(treatment)
    and treatment.dose == doubt.dose
    and treatment.withholds(doubt.collection)
    and collection.was_collected(events, doubt.collection)
    and not collection.was_cancelled(events, doubt.collection)
    and not collection.was_kept_out(events, doubt.collection, doubt.dose.cow)
    and doubt.is_settled == collection.was_settled(events, doubt.collection, settlement)
}

pub fn Herd.doubts(self, known: Moment) -> List<Doubt> {
  claim every doubt: Doubt { result.has(doubt) == @is_doubt(doubt, known) }

  @doubts_in(@collections(known), known)
}

// Those of the times that had been collected by `known`.
pub fn Herd.collections_at(self, times: [Moment], known: Moment) -> Collections {
  claim every time: Moment {
    result.has(time) == (times.has(time) and collection.was_collected(@known_events(known), time))
  }

  claim every time, found in result { found.agrees_with(@known_events(known), time) }

  named = Set.of(times)
  collection.from_history(@known_events(known), time => named.has(time))
}

// The doubts that were open at those collections.
pub fn Herd.open_doubts(self, times: [Moment], known: Moment) -> List<Doubt> {
  claim every doubt: Doubt {
    result.has(doubt)
      == (times.has(doubt.collection) and @is_doubt(doubt, known) and not doubt.is_settled)
  }

  var found = @doubts_in(@collections_at(times, known), known)
  found.retain(one => not one.is_settled)
  found
}

// What the farmer used to check by hand: treated milk never reaches a collection unnoticed. Each
// row of `withheld` is of a cow that `collections` shows as out, or has its row in `doubts --all`.
pub proof fn no_treatment_is_missed(herd: Herd, time: Moment, known: Moment, entry: Entry) {
  require herd.withheld(time, known).has(entry)
  claim if herd.collections(known).get(time) is some(shown) and not shown.is_cancelled {
    herd.doubts(known).any(doubt => doubt.collection == time and doubt.number == entry.number)
      or shown.out.has(entry.treatment.dose.cow)
  }

  dose = entry.treatment.dose
  settlement = Settlement { number: entry.number, cow: dose.cow, medicine: dose.medicine }
  is_settled = collection.was_settled(herd.known_events(known), time, settlement)
  prove if herd.collections(known).get(time) is some(shown)
      and not shown.is_cancelled
      and not shown.out.has(dose.cow) {
    herd.is_doubt(Doubt { collection: time, number: entry.number, dose, is_settled }, known)
  }
}

// Every question has the same answer, row for row, in two herds that knew the same at that time.
// So with the claims on `apply`, nothing that's recorded later changes an earlier answer.
pub proof fn same_answers(a: Herd, b: Herd, known: Moment, cow: Cow?, collection: Moment) {
  require knew_the_same(a, b, known)
  claim a.withheld(collection, known) == b.withheld(collection, known)
  claim a.list(cow, known) == b.list(cow, known)
  claim a.history(cow, known) == b.history(cow, known)

  prove every number: Number { a.treatment(number, known) == b.treatment(number, known) } by {
    same_treatment(a, b, number, known)
  }

  same_entries(a.withheld(collection, known), b.withheld(collection, known))
  same_entries(a.list(cow, known), b.list(cow, known))
  prove every number: Number {
    a.was_hers(number, cow, known) == b.was_hers(number, cow, known)
  }

  same_rows(a.history(cow, known), b.history(cow, known))
}

// The same goes for collections and doubts, if the two herds also knew of the same events.
pub proof fn same_doubts(a: Herd, b: Herd, known: Moment) {
  require knew_the_same(a, b, known), a.known_events(known) == b.known_events(known)
  claim identical(a.collections(known), b.collections(known))
  claim a.doubts(known) == b.doubts(known)

  same_answers(a, b, known, none, known)
}

proof fn same_treatment(a: Herd, b: Herd, number: Number, known: Moment) {
  require knew_the_same(a, b, known)
  claim a.treatment(number, known) == b.treatment(number, known)

  if a.histories.get(number - 1) is some(history) and version_at(history, known) is some(version) {
    prove b.is_newest(number, version, known)
  }
}

proof fn same_entries(a: [Entry], b: [Entry]) {
  require every i in 1..a.size { a[i - 1].number < a[i].number }
  require every i in 1..b.size { b[i - 1].number < b[i].number }
  require every entry in a { b.has(entry) }, every entry in b { a.has(entry) }
  claim a == b

  same_members_sorted(a, b, (x, y) => x.number < y.number)
}

proof fn same_rows(a: [(Number, Version)], b: [(Number, Version)]) {
  require every i in 1..a.size { comes_before(a[i - 1], a[i]) }
  require every i in 1..b.size { comes_before(b[i - 1], b[i]) }
  require every row in a { b.has(row) }, every row in b { a.has(row) }
  claim a == b

  same_members_sorted(a, b, (x, y) => comes_before(x, y))
}
