import ./period { Span, hour }
import ./treatment { Dose }

fn dosed(cow: Cow, given: Int, hours: treatment.Hours) -> Treatment {
  Treatment.new(Dose { cow, medicine: "penicillin", given: hour(given), hours })
}

fn Herd.numbers(self, collection: Int, known: Int) -> List<Number> {
  @withheld(hour(collection), hour(known)).map(entry => entry.number)
}

// Cow 17 has two periods that overlap, and the first was recorded a day late.
fn treated_twice() -> Herd {
  var herd = Herd.new()
  herd.apply(Commit { recorded: hour(24), change: :add([dosed("17", 0, 96)]) })
  herd.apply(Commit { recorded: hour(48), change: :add([dosed("17", 48, 24), dosed("9", 48, 1)]) })
  herd
}

test "a treatment is known from the moment that it's recorded" {
  herd = treated_twice()
  expect herd.withheld(hour(12), hour(24) - 1us).is_empty()
  expect herd.numbers(12, known: 24) == [1]
  expect herd.numbers(48, known: 48) == [1, 2, 3]
}

test "a correction leaves earlier knowledge and the cow's other periods alone" {
  var herd = treated_twice()
  shorter = dosed("17", 0, 96).corrected(:release(Span { start: hour(30), end: hour(96) }))
  herd.apply(Commit { recorded: hour(100), change: :revise(1, :released, shorter) })

  expect herd.numbers(60, known: 99) == [1, 2]
  expect herd.numbers(60, known: 100) == [2]
  expect herd.numbers(29, known: 100) == [1]
  expect herd.numbers(80, known: 100).is_empty()
}

test "a commit can't be backdated, or revise a treatment that isn't there" {
  var herd = treated_twice()
  cleared = dosed("17", 0, 0)
  expect herd.apply(Commit {
    recorded: hour(48),
    change: :revise(1, :amended, cleared),
  }) fails :out_of_order

  expect herd.apply(Commit {
    recorded: hour(49),
    change: :revise(4, :amended, cleared),
  }) fails :unknown_treatment
}

fn clearing(numbers: [Number]) -> Commit {
  entries = numbers.map(number => Entry { number, treatment: dosed("17", 0, 0) })
  Commit { recorded: hour(100), note: "misread", change: :amend_all(entries) }
}

test "one commit amends several treatments, and leaves the others and the past alone" {
  var herd = treated_twice()
  herd.apply(clearing([1, 3]))

  expect herd.numbers(48, known: 99) == [1, 2, 3]
  expect herd.numbers(48, known: 100) == [2]
  expect herd.histories[1] == treated_twice().histories[1]
  for history in [herd.histories[0], herd.histories[2]] {
    expect history.size == 2 and history[1].action == :amended and history[1].note == "misread"
  }
}

test "a commit that names a missing treatment, or one twice, amends none" {
  var herd = treated_twice()
  expect herd.apply(clearing([1, 4])) fails :unknown_treatment
  expect herd.apply(clearing([1, 1])) fails :bad_numbers
  expect herd.apply(clearing([1, 2, 1])) fails :bad_numbers
  expect herd.histories == treated_twice().histories
}

test "recording times go forward even if the clock goes back" {
  expect treated_twice().next_recorded(hour(50)) == hour(50)
  expect treated_twice().next_recorded(hour(3)) == hour(48) + 1us
}

test "a collection is recorded without touching the treatments or what was known earlier" {
  var herd = treated_twice()
  event = Event { collection: hour(30), update: :collect(:collected, ["17", "4"], []) }
  mended = Event { ..event, update: :collect(:corrected, ["9"], ["4"]) }
  herd.apply(Commit { recorded: hour(50), change: :collection_events([event]) })
  herd.apply(Commit { recorded: hour(60), change: :collection_events([mended]) })

  expect herd.histories == treated_twice().histories
  expect herd.collections(hour(50) - 1us).is_empty()
  expect herd.collections(hour(50))[hour(30)].out.keys().sorted() == ["17", "4"]
  expect herd.collections(hour(60))[hour(30)].out.keys().sorted() == ["17", "9"]
}

test "many collections at once get the cows that each would get alone" {
  var herd = treated_twice()
  split = dosed("42", 0, 96).corrected(:release(Span { start: hour(70), end: hour(80) }))
  herd.apply(Commit { recorded: hour(60), change: :revise(1, :amended, split) })
  herd.apply(Commit {
    recorded: hour(90),
    change: :revise(1, :retracted, split.corrected(:retract)),
  })

  times = List.filled_by(100, n => hour(n))
  found = herd.withheld_then(times)
  for time in times {
    expected = Set.of(herd.withheld(time, time).map(entry => copy entry.treatment.dose.cow))
    expect (found.get(time) else Set()) == expected
  }
}
