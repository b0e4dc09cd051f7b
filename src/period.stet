// The time during which one treatment keeps a cow's milk out of the tank.
import bytes { Bytes }

// An unbroken stretch of time.
pub data Span { start: Moment, end: Moment } where start < end

// This is the boundary rule. Since a span has its start and not its end, the pieces of a split
// period neither overlap nor leave a moment out.
pub fn Span.covers(self, at: Moment) -> Bool { @start <= at < @end }

// A period begins as one span, and corrections may split it into several.
pub type Period { pub readonly spans: List<Span> = [] }
  // The spans are in order and don't touch, so there's only one way to write each period.
  claim every i in 1..@spans.size { @spans[i - 1].end < @spans[i].start }

pub Period is Equal
pub Period is Bytes

pub fn Period.empty() -> Period { Period {} }

pub fn Period.between(start: Moment, end: Moment) -> Period {
  claim every at: Moment { result.covers(at) == (start <= at < end) }

  if start < end { Period { spans: [Span { start, end }] } } else { Period {} }
}

pub fn Period.covers(self, at: Moment) -> Bool { @spans.any(span => span.covers(at)) }

pub fn Period.is_empty(self) -> Bool {
  claim result == every at: Moment { not @covers(at) }

  @spans.is_empty()
}

pub fn Period.without(self, cut: Span) -> Period {
  // What's cut is cleared, and all the rest stays in force.
  claim every at: Moment {
    result.covers(at) == (@covers(at) and not cut.start <= at < cut.end)
  }

  var spans = List<Span>()
  for span in @spans {
    if span.start < cut.start { spans.push(Span { ..span, end: min(span.end, cut.start) }) }
    if span.end > cut.end { spans.push(Span { ..span, start: max(span.start, cut.end) }) }
  }

  Period { spans }
}

pub fn Period.including(self, extra: Span) -> Period {
  // The extra time is added, and nothing else changes.
  claim every at: Moment {
    result.covers(at) == (@covers(at) or extra.start <= at < extra.end)
  }

  var spans = List<Span>(), pending = extra
  for index, span in @spans {
    invariant every i in 1..spans.size { spans[i - 1].end < spans[i].start }
    invariant if spans.last() is some(last) {
      last.end < pending.start and (index == @spans.size or last.end < @spans[index].start)
    }

    invariant every at: Moment {
      (spans.any(done => done.covers(at)) or pending.covers(at))
        == (@spans[..index].any(seen => seen.covers(at)) or extra.covers(at))
    }

    if span.end < pending.start {
      spans.push(span)
    } else if pending.end < span.start {
      spans.push(replace(edit pending, span))
    } else {
      pending = Span { start: min(pending.start, span.start), end: max(pending.end, span.end) }
    }
  }

  spans.push(pending)
  Period { spans }
}

pub fn Period.union(self, other: Period) -> Period {
  claim every at: Moment { result.covers(at) == (@covers(at) or other.covers(at)) }

  var both = self
  for span in other.spans { both = both.including(span) }
  both
}

pub fn Period.difference(self, other: Period) -> Period {
  claim every at: Moment { result.covers(at) == (@covers(at) and not other.covers(at)) }

  var rest = self
  for span in other.spans { rest = rest.without(span) }
  rest
}

// So `==` tells whether two periods withhold the same milk.
pub proof fn one_way_to_write(a: Period, b: Period) {
  claim (a == b) == every at: Moment { a.covers(at) == b.covers(at) }

  if every at: Moment { a.covers(at) == b.covers(at) } { same_spans(a.spans, b.spans) }
}

spec fn are_apart(spans: [Span]) -> Bool {
  every i in 1..spans.size { spans[i - 1].end < spans[i].start }
}

spec fn any_covers(spans: [Span], at: Moment) -> Bool {
  any span in spans { span.covers(at) }
}

proof fn rest_come_later(spans: [Span]) {
  require are_apart(spans)
  claim every i in 1..spans.size { spans[0].end < spans[i].start }

  if spans.size > 1 { rest_come_later(spans[..spans.size - 1]) }
}

proof fn same_spans(a: [Span], b: [Span]) {
  require are_apart(a), are_apart(b)
  require every at: Moment { any_covers(a, at) == any_covers(b, at) }
  claim a == b

  // No later span can cover a moment up to the end of the first.
  rest_come_later(a)
  rest_come_later(b)  // The argument is the same for both periods.

  if a.size > 0 and b.size > 0 {
    // Both first spans start at the first moment that's covered, and end at the next that isn't.
    prove a[0] == b[0]
    same_spans(a[1..], b[1..])
  }
}
