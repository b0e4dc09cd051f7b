// When a commit may be made, and what it adds to the herd.
part of herd

// The time to put on the next commit. It's later than all the others even if the clock has gone
// back, or the commit would be filed behind the versions that it corrects.
pub fn Herd.next_recorded(self, now: Moment) -> Moment {
  // It's the clock's time whenever that can be, and is never backdated.
  claim if now > @last_recorded { result == now } else { result == @last_recorded + 1us }

  max(now, @last_recorded + 1us)
}

// The time at which all was known but the last commit. No two commits share a microsecond.
pub fn Herd.before_last_commit(self) -> Moment { @last_recorded - 1us }

// Whether nothing more can be added to what was known at that time.
pub fn Herd.is_final(self, known: Moment, now: Moment) -> Bool {
  // Unless the clock goes back, every later commit is recorded after a final time.
  claim every later: Moment {
    if result and later >= now and @next_recorded(later) > @last_recorded {
      @next_recorded(later) > known
    }
  }

  known < now or known <= @last_recorded
}

// Whether the commit records this version, in a herd that had `count` treatments.
spec fn records(commit: Commit, count: Int, number: Number, version: Version) -> Bool {
  version.recorded == commit.recorded and version.note == commit.note and match commit.change {
    :add(treatments) =>
      version.action == :treated and treatments.get(number - count - 1) == version.treatment
    :revise(revised, action, treatment) =>
      number == revised and version.action == action and version.treatment == treatment
    :collection_events(_) => false
    :amend_all(entries) =>
      version.action == :amended and entries.has(Entry { number, treatment: version.treatment })
  }
}

spec fn count_treatments(commits: [Commit]) -> Int {
  commits.sum(commit => if commit.change is :add(treatments) { treatments.size } else { 0 })
}

spec fn last_time(commits: [Commit]) -> Moment { commits.last()?.recorded else Moment.epoch() }

spec fn has_version(commits: [Commit], number: Number, version: Version) -> Bool {
  last = commits.last() else return false
  earlier = commits[..commits.size - 1]
  has_version(earlier, number, version) or records(last, count_treatments(earlier), number, version)
}

spec fn events_recorded_by(commit: Commit) -> [RecordedEvent] {
  :collection_events(events) = commit.change else return []
  events.map(event => RecordedEvent { recorded: commit.recorded, note: commit.note, event })
}

spec fn all_events_in(commits: [Commit]) -> [RecordedEvent] {
  last = commits.last() else return []
  all_events_in(commits[..commits.size - 1]) + events_recorded_by(last)
}

pub spec fn are_in_order(entries: [Entry], count: Int) -> Bool {
  every j in 0..entries.size {
    entries[j].number <= count and every i in 0..j { entries[i].number < entries[j].number }
  }
}

// Whether the change only corrects treatments that exist, each once and in order of number.
pub spec fn fits(change: Change, count: Int) -> Bool {
  match change {
    :revise(number, _, _) => number <= count
    :amend_all(entries) => (every entry in entries { entry.number <= count })
      and every i in 1..entries.size { entries[i - 1].number < entries[i].number }
    :add(_) | :collection_events(_) => true
  }
}

spec fn corrects(change: Change, number: Number) -> Bool {
  match change {
    :revise(revised, _, _) => revised == number
    :amend_all(entries) => any entry in entries { entry.number == number }
    :add(_) | :collection_events(_) => false
  }
}

spec fn can_follow(earlier: [Commit], commit: Commit) -> Bool {
  commit.recorded > last_time(earlier) and fits(commit.change, count_treatments(earlier))
}

// Whether each commit is later than the one before, and only revises treatments that exist.
pub spec fn is_sound(commits: [Commit]) -> Bool {
  every i, commit in commits { can_follow(commits[..i], commit) }
}

pub type InvalidCommit = out_of_order | unknown_treatment | bad_numbers

pub fn Herd.apply(edit self, commit: Commit) {
  claim succeeds == is_sound(old @commits + [commit])
  claim if succeeds { @commits == old @commits + [commit] }
  claim fails
    == (commit.recorded <= old @last_recorded or not fits(commit.change, old @histories.size))
  claim if fails { identical(self, old self) } else { @last_recorded == commit.recorded }

  // What was known earlier stays as it was.
  claim every number: Number, known: Moment {
    if known < commit.recorded {
      @treatment(number, known) == (old self).treatment(number, known)
    }
  }

  claim every known: Moment {
    if known < commit.recorded { knew_the_same(old self, self, known) }
  }

  claim every known: Moment {
    if known < commit.recorded { @known_events(known) == (old self).known_events(known) }
  }

  // Treatments and corrections leave the collections alone, and the other way round.
  claim if succeeds { @events == old @events + events_recorded_by(commit) }
  claim if commit.change is :collection_events(_) { @histories == old @histories }

  // The history gains the commit's versions, with its time and its note, and loses none.
  claim if succeeds {
    every number: Number, version: Version {
      @knew(number, version, commit.recorded)
        == ((old self).knew(number, version, commit.recorded)
          or records(commit, old @histories.size, number, version))
    }
  }

  // A correction is known from when it's recorded, and touches no other treatment.
  claim if succeeds and commit.change is :revise(revised, _, treatment) {
    every number: Number, known: Moment {
      @treatment(number, known)
        == if number == revised and known >= commit.recorded {
          some(treatment)
        } else {
          (old self).treatment(number, known)
        }
    }
  }

  // Several amendments all take effect at once.
  claim if succeeds and commit.change is :amend_all(entries) {
    every entry in entries { @treatment(entry.number, commit.recorded) == entry.treatment }
  }

  // A treatment that the commit doesn't name never changes.
  claim every number: Number, known: Moment {
    if number <= old @histories.size and not corrects(commit.change, number) {
      @treatment(number, known) == (old self).treatment(number, known)
    }
  }

  // A cow that another treatment withholds stays withheld, whatever is done to this one.
  claim every number: Number, collection: Moment, known: Moment {
    if not corrects(commit.change, number) {
      if (old self).treatment(number, known) is some(other) and other.withholds(collection) {
        @withheld(collection, known).any(entry => entry.treatment.dose.cow == other.dose.cow)
      }
    }
  }

  // New treatments get the next numbers, and touch none of the others.
  claim if succeeds and commit.change is :add(treatments) {
    @histories.size == old @histories.size + treatments.size
      and @histories[..old @histories.size] == old @histories
      and every i, treatment in treatments {
        @treatment(old @histories.size + i + 1, commit.recorded) == treatment
      }
  }

  (recorded, note) = (commit.recorded, commit.note)
  if recorded <= @last_recorded { fail InvalidCommit.out_of_order }
  match commit.change {
    :add(treatments) => for treatment in treatments {
      @histories.push([Version { recorded, note, action: :treated, treatment }])
    }
    :revise(number, action, treatment) => {
      if number > @histories.size { fail InvalidCommit.unknown_treatment }
      @histories[number - 1].push(Version { recorded, note, action, treatment })
    }
    :collection_events(events) =>
      @events.append(events.map(event => RecordedEvent { recorded, note, event }))
    :amend_all(entries) => {
      check_numbers(entries, @histories.size)
      add_amendments(edit @histories, entries, recorded, note)
    }
  }

  @last_recorded = recorded
  @commits = proof_only(@commits + [commit])
}

// They have to rise, so that no treatment gets two versions with one recording time.
fn check_numbers(entries: [Entry], count: Int) {
  claim succeeds == are_in_order(entries, count)

  for index, entry in entries {
    if entry.number > count { fail InvalidCommit.unknown_treatment }
    if index > 0 and entries[index - 1].number >= entry.number { fail InvalidCommit.bad_numbers }
  }
}

// Whether each entry's history has gained its amendment, and the others are as they were.
spec fn has_gained(
  before: [List<Version>],
  after: [List<Version>],
  entries: [Entry],
  recorded: Moment,
  note: Text,
) -> Bool {
  after.size == before.size and every index in 0..before.size {
    after[index]
      == if entries.first_where(entry => entry.number == index + 1) is some(entry) {
        before[index] + [Version { recorded, note, action: :amended, treatment: entry.treatment }]
      } else {
        before[index]
      }
  }
}

fn add_amendments(
  edit histories: List<List<Version>>,
  entries: [Entry],
  recorded: Moment,
  note: Text,
) {
  proved require are_in_order(entries, histories.size)
  claim has_gained(old histories, histories, entries, recorded, note)

  for Entry { number, treatment } in entries {
    histories[number - 1].push(Version { recorded, note, action: :amended, treatment })
  }
}
