pub fn hour(n: Int) -> Moment { Moment.epoch() + 1h * n }
pub fn span(start: Int, end: Int) -> Span { Span { start: hour(start), end: hour(end) } }

test "a period covers its start and not its end" {
  period = Period.between(hour(2), hour(5))
  expect not period.covers(hour(2) - 1us) and period.covers(hour(2))
  expect period.covers(hour(5) - 1us) and not period.covers(hour(5))
  expect Period.between(hour(2), hour(2)) == Period.empty()
}

test "a cut in the middle splits a period, and putting it back joins the pieces" {
  whole = Period.between(hour(0), hour(9))
  split = whole.without(span(3, 5))
  expect split.spans == [span(0, 3), span(5, 9)]
  expect split.including(span(3, 5)) == whole
}

type Hour = Int where 0 <= it < 12
data Step { first: Hour, last: Hour, is_withheld: Bool }

test "a period agrees with a flag for each hour" (steps: List<Step>) {
  var period = Period.empty(), flags = [false; 12]
  for step in steps {
    (start, end) = (min(step.first, step.last), max(step.first, step.last) + 1)
    for n in start..end { flags[n] = step.is_withheld }
    part = span(start, end)
    period = if step.is_withheld { period.including(part) } else { period.without(part) }

    for n in 0..12 { expect period.covers(hour(n)) == flags[n] }
    var runs = 0
    for n in 0..12 {
      if flags[n] and (n == 0 or not flags[n - 1]) { runs += 1 }
    }

    expect period.spans.size == runs
  }
}
