// What the questions' claims add up to: no treated milk goes unnoticed, and the past stands.
part of herd

// What the farmer used to check by hand: treated milk never reaches a collection unnoticed. Each
// row of `withheld` is of a cow that `collections` shows as out, or has its row in `doubts --all`.
pub proof fn no_treatment_is_missed(herd: Herd, time: Moment, known: Moment, entry: Entry) {
  require herd.withheld(time, known).has(entry)
  claim if herd.collections(known).get(time) is some(shown) and not shown.is_cancelled {
    herd.doubts(known).any(doubt => doubt.collection == time and doubt.number == entry.number)
      or shown.out.has(entry.treatment.dose.cow)
  }

  dose = entry.treatment.dose
  settlement = Settlement { number: entry.number, cow: dose.cow, medicine: dose.medicine }
  is_settled = collection.was_settled(herd.known_events(known), time, settlement)
  prove if herd.collections(known).get(time) is some(shown)
      and not shown.is_cancelled
      and not shown.out.has(dose.cow) {
    herd.is_doubt(Doubt { collection: time, number: entry.number, dose, is_settled }, known)
  }
}

// Every question has the same answer, row for row, in two herds that knew the same at that time.
// So with the claims on `apply`, nothing that's recorded later changes an earlier answer.
pub proof fn same_answers(a: Herd, b: Herd, known: Moment, cow: Cow?, collection: Moment) {
  require knew_the_same(a, b, known)
  claim a.withheld(collection, known) == b.withheld(collection, known)
  claim a.list(cow, known) == b.list(cow, known)
  claim a.history(cow, known) == b.history(cow, known)

  prove every number: Number { a.treatment(number, known) == b.treatment(number, known) } by {
    same_treatment(a, b, number, known)
  }

  same_entries(a.withheld(collection, known), b.withheld(collection, known))
  same_entries(a.list(cow, known), b.list(cow, known))
  prove every number: Number {
    a.was_hers(number, cow, known) == b.was_hers(number, cow, known)
  }

  same_rows(a.history(cow, known), b.history(cow, known))
}

// The same goes for collections and doubts, if the two herds also knew of the same events.
pub proof fn same_doubts(a: Herd, b: Herd, known: Moment) {
  require knew_the_same(a, b, known), a.known_events(known) == b.known_events(known)
  claim identical(a.collections(known), b.collections(known))
  claim a.doubts(known) == b.doubts(known)

  same_answers(a, b, known, none, known)
}

proof fn same_treatment(a: Herd, b: Herd, number: Number, known: Moment) {
  require knew_the_same(a, b, known)
  claim a.treatment(number, known) == b.treatment(number, known)

  if a.histories.get(number - 1) is some(history) and version_at(history, known) is some(version) {
    prove b.is_newest(number, version, known)
  }
}

proof fn same_entries(a: [Entry], b: [Entry]) {
  require every i in 1..a.size { a[i - 1].number < a[i].number }
  require every i in 1..b.size { b[i - 1].number < b[i].number }
  require every entry in a { b.has(entry) }, every entry in b { a.has(entry) }
  claim a == b

  same_members_sorted(a, b, (x, y) => x.number < y.number)
}

proof fn same_rows(a: [(Number, Version)], b: [(Number, Version)]) {
  require every i in 1..a.size { comes_before(a[i - 1], a[i]) }
  require every i in 1..b.size { comes_before(b[i - 1], b[i]) }
  require every row in a { b.has(row) }, every row in b { a.has(row) }
  claim a == b

  same_members_sorted(a, b, (x, y) => comes_before(x, y))
}
