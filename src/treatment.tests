import ./period { hour, span }

fn penicillin(hours: Hours = 96) -> Treatment {
  Treatment.new(Dose { cow: "17", medicine: "penicillin", given: hour(0), hours })
}

test "a dose withholds from when it's given, for the hours that were entered" {
  expect penicillin().period.spans == [span(0, 96)]
  expect not penicillin(hours: 0).withholds(hour(0))
}

test "a release and a hold change only their part" {
  released = penicillin().corrected(:release(span(24, 48)))
  expect released.period.spans == [span(0, 24), span(48, 96)]
  expect released.corrected(:hold(span(90, 120))).period.spans == [span(0, 24), span(48, 120)]
}

test "a new time or length moves the whole period" {
  expect penicillin().corrected(:amend(Amendment { hours: 48 })) == penicillin(hours: 48)
  moved = penicillin().corrected(:amend(Amendment { given: hour(10) }))
  expect moved.period.spans == [span(10, 106)]
}

test "earlier corrections are discarded only on request" {
  held = penicillin().corrected(:hold(span(96, 120)))
  expect held.corrected(:amend(Amendment { hours: 100 })) fails :needs_reset
  expect held.corrected(:amend(Amendment { given: hour(1) })) fails :needs_reset
  expect held.corrected(:amend(Amendment { hours: 100, reset: true })) == penicillin(hours: 100)

  renamed = held.corrected(:amend(Amendment { cow: "71", medicine: "cloxacillin" }))
  expect renamed.dose == Dose { ..held.dose, cow: "71", medicine: "cloxacillin" }
  expect renamed.period == held.period
}

test "a hold that the dose covers lasts until all of it is released, or it's reset" {
  held = penicillin().corrected(:hold(span(72, 120)))
  inside = held.corrected(:release(span(96, 120)))
  expect inside.period == penicillin().period and inside.held.spans == [span(72, 96)]
  expect inside.corrected(:amend(Amendment { hours: 24 })) fails :needs_reset
  expect inside.corrected(:amend(Amendment { reset: true })) == penicillin()

  outside = penicillin().corrected(:hold(span(96, 120)))
  expect outside.corrected(:release(span(96, 120))) == penicillin()
}

test "a retracted treatment withholds nothing, and can't be corrected" {
  retracted = penicillin().corrected(:retract)
  expect not retracted.withholds(hour(1))
  expect retracted.corrected(:retract) == retracted
  expect retracted.corrected(:hold(span(0, 1))) fails :retracted
  expect retracted.corrected(:amend(Amendment { reset: true })) fails :retracted
}

test "a relabeled treatment withholds for all of its new length, even a part that was released" {
  hours = each(0, 30, 120)
  expect penicillin().relabeled(hours) == penicillin(hours: hours)
  expect penicillin().corrected(:release(span(24, 48))).relabeled(hours) == penicillin(hours: hours)
}

test "a relabeled treatment keeps its holds, inside the old period or outside it" {
  held = penicillin().corrected(:hold(span(48, 72))).corrected(:hold(span(100, 110)))
  expect held.relabeled(24).period.spans == [span(0, 24), span(48, 72), span(100, 110)]
  expect held.relabeled(120).period.spans == [span(0, 120)]
  expect held.relabeled(120).relabeled(96) == held
}

test "an older store's hold outlasts a length that covers it, and then a shorter one" {
  held = Treatment { ..penicillin(), period: penicillin().period.including(span(100, 110)) }
  expect held.relabeled(120).relabeled(24).period.spans == [span(0, 24), span(100, 110)]
  expect held.relabeled(120).corrected(:amend(Amendment { hours: 24 })) fails :needs_reset
}

type Hour = Int where 0 <= it < 6

type Step =
  | hold(Hour, Hour)
  | release(Hour, Hour)
  | amend(Cow?, Hour?, Hour?, reset: Bool)
  | relabel(Hour)

fn hours_of(a: Hour, b: Hour) -> Span { span(min(a, b), max(a, b) + 1) }

test "an hour on hold is withheld until it's released or reset" (length: Hour, steps: List<Step>) {
  var treatment = penicillin(hours: length), on_hold = Set<Moment>()
  for step in steps {
    match step {
      :hold(a, b) => {
        treatment = treatment.corrected(:hold(hours_of(a, b)))
        for n in min(a, b)..=max(a, b) { on_hold.add(hour(n)) }
      }
      :release(a, b) => {
        treatment = treatment.corrected(:release(hours_of(a, b)))
        on_hold.retain(at => not hours_of(a, b).covers(at))
      }
      :amend(cow, given, hours, reset) => {
        facts = Amendment { cow, given: given.map(n => hour(n)), hours, reset }
        treatment = treatment.corrected(:amend(facts)) catch :needs_reset { continue }
        if reset { on_hold = Set() }
      }
      :relabel(hours) => treatment = treatment.relabeled(hours)
    }

    for at in on_hold { expect treatment.withholds(at) }
  }
}
