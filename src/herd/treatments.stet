// Questions about treatments, as they were known at any time.
part of herd

fn version_at(history: [Version], known: Moment) -> read Version? {
  history.last_where(version => version.recorded <= known)
}

spec fn Herd.is_newest(self, number: Number, version: Version, known: Moment) -> Bool {
  @knew(number, version, known) and every other: Version {
    if @knew(number, other, known) { other.recorded <= version.recorded }
  }
}

pub fn Herd.treatment(self, number: Number, known: Moment) -> Treatment? {
  // It's the newest of the versions that had been recorded, if there were any.
  claim every version: Version {
    if @is_newest(number, version, known) { result == version.treatment }
  }

  claim (result is none) == every version: Version { not @knew(number, version, known) }

  history = try @histories.get(number - 1)
  (try version_at(history, known)).treatment
}

// The treatments that `keep` accepts, each as it was known at that time, in order of number.
pub fn Herd.entries(self, known: Moment, keep: fn(Treatment) -> Bool) -> List<Entry> {
  claim every entry in result {
    @treatment(entry.number, known) == entry.treatment and keep(entry.treatment)
  }

  claim every number: Number {
    if @treatment(number, known) is some(treatment) and keep(treatment) {
      result.has(Entry { number, treatment })
    }
  }

  claim every i in 1..result.size { result[i - 1].number < result[i].number }

  var found = List<Entry>()
  for index, history in @histories {
    invariant every entry in found {
      entry.number <= index
        and @treatment(entry.number, known) == entry.treatment
        and keep(entry.treatment)
    }

    invariant every number: Number {
      if number <= index and @treatment(number, known) is some(treatment) and keep(treatment) {
        found.has(Entry { number, treatment })
      }
    }

    if version_at(history, known) is some(version) and keep(version.treatment) {
      found.push(Entry { number: index + 1, treatment: version.treatment })
    }
  }

  found
}

// The treatments of one cow or of all, as they were known at that time.
pub fn Herd.list(self, cow: Cow?, known: Moment) -> List<Entry> {
  // It has just those, retracted or not, each once and in order of number.
  claim every entry: Entry {
    result.has(entry)
      == (@treatment(entry.number, known) == entry.treatment
        and (cow is none or cow == entry.treatment.dose.cow))
  }

  claim every i in 1..result.size { result[i - 1].number < result[i].number }

  @entries(known, treatment => cow is none or treatment.dose.cow == cow)
}

// Whether this is the treatment's newest version among those recorded by `known`.
spec fn is_current(history: [Version], index: Int, known: Moment) -> Bool {
  0 <= index < history.size
    and history[index].recorded <= known
    and every later in index + 1..history.size { history[later].recorded > known }
}

spec fn keeps_out(version: Version, cow: Cow, collection: Moment) -> Bool {
  version.treatment.dose.cow == cow
    and not version.treatment.is_retracted
    and any span in version.treatment.period.spans { span.start <= collection < span.end }
}

// The treatments that kept milk out of a collection, as far as was known at that time.
pub fn Herd.withheld(self, collection: Moment, known: Moment) -> List<Entry> {
  // A cow is listed exactly when one of her periods, as it was then known, covers the collection.
  claim every cow: Cow {
    result.any(entry => entry.treatment.dose.cow == cow) == any history in @histories {
      any index, version in history {
        is_current(history, index, known) and keeps_out(version, cow, collection)
      }
    }
  }

  // It gives just the treatments that cover it, each in the version that was known.
  claim every entry in result {
    @treatment(entry.number, known) == entry.treatment and entry.treatment.withholds(collection)
  }

  claim every number: Number {
    if @treatment(number, known) is some(treatment) and treatment.withholds(collection) {
      result.has(Entry { number, treatment })
    }
  }

  claim every i in 1..result.size { result[i - 1].number < result[i].number }

  @entries(known, treatment => treatment.withholds(collection))
}

spec fn Herd.was_hers(self, number: Number, cow: Cow?, known: Moment) -> Bool {
  any version: Version {
    @knew(number, version, known) and (cow is none or cow == version.treatment.dose.cow)
  }
}

spec fn comes_before(a: (Number, Version), b: (Number, Version)) -> Bool {
  a.1.recorded < b.1.recorded or (a.1.recorded == b.1.recorded and a.0 < b.0)
}

// The versions recorded by that time of each treatment that was the cow's in any of them. So her
// history shows where a treatment went if it was moved to another cow.
pub fn Herd.history(self, cow: Cow?, known: Moment) -> List<(Number, Version)> {
  // It has just those versions, each once, oldest first, and in order of number within a commit.
  claim every number: Number, version: Version {
    result.has((number, version))
      == (@knew(number, version, known) and @was_hers(number, cow, known))
  }

  claim every i in 1..result.size { comes_before(result[i - 1], result[i]) }

  var found = List<(Number, Version)>()
  for index in 0..@histories.size {
    invariant every number: Number, version: Version {
      found.has((number, version))
        == (number <= index and @knew(number, version, known) and @was_hers(number, cow, known))
    }

    // The sort below is stable, so this decides the order within a commit.
    invariant is_by_number(found)

    add_versions(edit found, index + 1, @versions_if_hers(index + 1, cow, known))
  }

  found.sort_by(((_, version)) => version.recorded)
  found
}

fn Herd.versions_if_hers(self, number: Number, cow: Cow?, known: Moment) -> List<Version> {
  require number <= @histories.size
  claim every version: Version {
    result.has(version) == (@knew(number, version, known) and @was_hers(number, cow, known))
  }

  claim is_oldest_first(result)

  versions = @histories[number - 1].filter(version => version.recorded <= known)
  if versions.any(version => cow is none or version.treatment.dose.cow == cow) {
    versions
  } else {
    []
  }
}

spec fn is_by_number(rows: [(Number, Version)]) -> Bool {
  every j in 0..rows.size {
    every i in 0..j {
      rows[i].0 < rows[j].0 or (rows[i].0 == rows[j].0 and rows[i].1.recorded < rows[j].1.recorded)
    }
  }
}

fn add_versions(edit rows: List<(Number, Version)>, number: Number, take versions: List<Version>) {
  proved require is_by_number(rows), is_oldest_first(versions), every row in rows { row.0 < number }
  claim is_by_number(rows)
  claim every other: Number, version: Version {
    rows.has((other, version))
      == ((old rows).has((other, version)) or (other == number and (old versions).has(version)))
  }

  for version in take versions { rows.push((number, version)) }
}
