import ./period { Span }
import ./treatment { Dose }

fn hour(n: Int) -> Moment { Moment.epoch() + 1h * n }

fn dosed(cow: Cow, given: Int, hours: treatment.Hours) -> Treatment {
  Treatment.new(Dose { cow, medicine: "penicillin", given: hour(given), hours })
}

fn Herd.numbers(self, collection: Int, known: Int) -> List<Number> {
  @withheld(hour(collection), hour(known)).map(entry => entry.number)
}

// Cow 17 has two periods that overlap, and the first was recorded a day late.
fn treated_twice() -> Herd {
  var herd = Herd.new()
  herd.apply(Commit { recorded: hour(24), change: :add([dosed("17", 0, 96)]) })
  herd.apply(Commit { recorded: hour(48), change: :add([dosed("17", 48, 24), dosed("9", 48, 1)]) })
  herd
}

test "a treatment is known from the moment that it's recorded" {
  herd = treated_twice()
  expect herd.withheld(hour(12), hour(24) - 1us).is_empty()
  expect herd.numbers(12, known: 24) == [1]
  expect herd.numbers(48, known: 48) == [1, 2, 3]
}

test "a correction leaves earlier knowledge and the cow's other periods alone" {
  var herd = treated_twice()
  shorter = dosed("17", 0, 96).corrected(:release(Span { start: hour(30), end: hour(96) }))
  herd.apply(Commit { recorded: hour(100), change: :revise(1, :released, shorter) })

  expect herd.numbers(60, known: 99) == [1, 2]
  expect herd.numbers(60, known: 100) == [2]
  expect herd.numbers(29, known: 100) == [1]
  expect herd.numbers(80, known: 100).is_empty()
}

test "a commit can't be backdated, or revise a treatment that isn't there" {
  var herd = treated_twice()
  cleared = dosed("17", 0, 0)
  expect herd.apply(Commit {
    recorded: hour(48),
    change: :revise(1, :amended, cleared),
  }) fails :out_of_order

  expect herd.apply(Commit {
    recorded: hour(49),
    change: :revise(4, :amended, cleared),
  }) fails :unknown_treatment
}

test "recording times go forward even if the clock goes back" {
  expect treated_twice().next_recorded(hour(50)) == hour(50)
  expect treated_twice().next_recorded(hour(3)) == hour(48) + 1us
}
