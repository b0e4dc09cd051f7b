// One dose of medicine for one cow, and the ways to correct its record.
import bytes { Bytes }
import ./period { Period, Span }

// An ear tag or a name.
pub type Cow = Text where it.size > 0

// Over a thousand years, so that the sum with any date that can be typed is exact.
pub type Hours = Int where 0 <= it <= 10_000_000

// What the farmer enters.
pub data Dose { cow: Cow, medicine: Text, given: Moment, hours: Hours }

pub fn Dose.period(self) -> Period {
  claim every at: Moment { result.covers(at) == (@given <= at < @given + 1h * @hours) }

  Period.between(@given, @given + 1h * @hours)
}

// `period` begins as the dose's own, and differs from it once a part has been corrected. `held` is
// the part of it that's on hold, whether or not the dose covers that too. Older programs didn't
// save `held`, so their holds only show in the period.
pub data Treatment {
  dose: Dose,
  period: Period,
  is_retracted: Bool = false,
  held: Period = Period.empty(),
}

pub Treatment is Bytes

pub fn Treatment.new(dose: Dose) -> Treatment { Treatment { dose, period: dose.period() } }

pub fn Treatment.withholds(self, at: Moment) -> Bool { not @is_retracted and @period.covers(at) }

// Those of the times at which it withholds. They're in order, so each span is found by a search.
pub fn Treatment.withheld_among(self, times: [Moment]) -> List<Moment> {
  proved require times.is_sorted()
  claim every time: Moment { result.has(time) == (times.has(time) and @withholds(time)) }

  var found = List<Moment>()
  if @is_retracted { return found }
  for index, span in @period.spans {
    invariant every time: Moment {
      found.has(time) == (times.has(time) and @period.spans[..index].any(seen => seen.covers(time)))
    }

    rest = times[times.partition_point(time => time < span.start)..]
    found.extend(rest[..rest.partition_point(time => time < span.end)])
  }

  found
}

spec fn Treatment.is_on_hold(self, at: Moment) -> Bool { @held.covers(at) and @withholds(at) }

// Whether it withholds from when the dose was given, for its whole length, and at no other time.
pub spec fn Treatment.is_in_full(self) -> Bool {
  not @is_retracted and every at: Moment {
    @period.covers(at) == (@dose.given <= at < @dose.given + 1h * @dose.hours)
  }
}

// Whether the period is still just the one that the dose gives.
pub fn Treatment.is_as_entered(self) -> Bool {
  claim result == @is_in_full()

  proof period.one_way_to_write(@period, @dose.period())
  not @is_retracted and @period == @dose.period()
}

// The facts to replace. With `reset`, the period starts afresh from the dose.
pub data Amendment {
  cow: Cow? = none,
  medicine: Text? = none,
  given: Moment? = none,
  hours: Hours? = none,
  reset: Bool = false,
}

spec fn restates(facts: Amendment) -> Bool { facts.given is not none or facts.hours is not none }

pub type Correction = release(Span) | hold(Span) | amend(Amendment) | retract

// Whether the farmer is asking to end any hold on that moment.
spec fn ends_hold(correction: Correction, at: Moment) -> Bool {
  match correction {
    :release(part) => part.start <= at < part.end
    :hold(_) => false
    :amend(facts) => facts.reset
    :retract => true
  }
}

pub table Refusal | message: Str {
  retracted       | "was retracted, so record a new treatment in its place"
  needs_reset     | "has corrections to part of its period. To discard them, add --reset"
}

pub fn Treatment.corrected(self, correction: Correction) -> Treatment {
  // A correction to part of the period changes that part, and leaves the rest in force.
  claim if correction is :release(part) and not @is_retracted {
    succeeds and result.dose == @dose and every at: Moment {
      result.withholds(at) == (@withholds(at) and not part.start <= at < part.end)
    }
  }

  claim if correction is :hold(part) and not @is_retracted {
    succeeds and result.dose == @dose and every at: Moment {
      result.withholds(at) == (@withholds(at) or part.start <= at < part.end)
    }
  }

  // A hold puts all of its time on hold, and that's withheld until the farmer asks to end it.
  claim if succeeds {
    every at: Moment {
      result.is_on_hold(at)
        == ((@is_on_hold(at) and not ends_hold(correction, at))
          or (correction is :hold(part) and part.start <= at < part.end))
    }
  }

  // An amendment replaces the facts that it gives, and no others.
  claim if succeeds and correction is :amend(facts) {
    result.dose.cow == (facts.cow else @dose.cow)
      and result.dose.medicine == (facts.medicine else @dose.medicine)
      and result.dose.given == (facts.given else @dose.given)
      and result.dose.hours == (facts.hours else @dose.hours)
  }

  // Mending the cow or the medicine never clears any milk.
  claim if succeeds
      and correction is :amend(Amendment { given: none, hours: none, reset: false, .. }) {
    every at: Moment { result.withholds(at) == @withholds(at) }
  }

  // A new time or length, or a reset, gives just the period that the amended dose would have had.
  claim if succeeds and correction is :amend(facts) and (restates(facts) or facts.reset) {
    result.is_in_full() and result.held.is_empty()
  }

  // Without a reset, no amendment loses a release, or a hold in an older store: a moment at which
  // the treatment differed from its dose is withheld, or not, just as before.
  claim if succeeds and correction is :amend(Amendment { reset: false, .. }) {
    every at: Moment {
      if @withholds(at) != (@dose.given <= at < @dose.given + 1h * @dose.hours) {
        result.withholds(at) == @withholds(at)
      }
    }
  }

  // A retraction withholds nothing, and keeps the facts. Nothing else retracts or restores.
  claim if correction is :retract {
    succeeds
      and result.dose == @dose
      and result.period == @period
      and every at: Moment { not result.withholds(at) }
  }

  claim if succeeds { result.is_retracted == (correction is :retract) }

  // It's refused in just these two cases.
  claim (fails Refusal.retracted) == (@is_retracted and correction is not :retract)
  claim (fails Refusal.needs_reset)
    == (not @is_retracted
      and not (@is_in_full() and @held.is_empty())
      and correction is :amend(facts)
      and restates(facts)
      and not facts.reset)

  if @is_retracted and correction is not :retract { fail Refusal.retracted }
  match correction {
    :release(part) => Treatment { ..self, period: @period.without(part), held: @held.without(part) }
    :hold(part) => Treatment {
      ..self,
      period: @period.including(part),
      held: @held.including(part),
    }
    :amend(amendment) => @amended(amendment)
    :retract => Treatment { ..self, is_retracted: true }
  }
}

fn Treatment.amended(self, amendment: Amendment) -> Treatment {
  dose = Dose {
    cow: amendment.cow else @dose.cow,
    medicine: amendment.medicine else @dose.medicine,
    given: amendment.given else @dose.given,
    hours: amendment.hours else @dose.hours,
  }

  if amendment.reset { return Treatment.new(dose) }
  if amendment.given is none and amendment.hours is none { return Treatment { ..self, dose } }

  // Keeping the farmer's release could leave a hole in the new period, and dropping a hold
  // could clear her too soon. Only the farmer can say which is right.
  if not @is_as_entered() or not @held.is_empty() { fail Refusal.needs_reset }
  Treatment.new(dose)
}

// Whether its record shows a hold on that moment, as this program or an older one saved it.
spec fn Treatment.shows_hold(self, at: Moment) -> Bool {
  @held.covers(at)
    or (@period.covers(at) and not @dose.given <= at < @dose.given + 1h * @dose.hours)
}

// Gives it another length, and restates its period. Nobody has asked to end a hold, so those stay.
pub fn Treatment.relabeled(self, hours: Hours) -> Treatment {
  // Of its facts, only the length changes.
  claim result.dose == Dose { ..@dose, hours } and result.is_retracted == @is_retracted

  // It withholds from when it was given until that length has passed, and otherwise only on hold.
  claim every at: Moment {
    result.period.covers(at) == (@dose.given <= at < @dose.given + 1h * hours or @shows_hold(at))
  }

  // No hold is lost or made up, so each is still there for the next correction to keep.
  claim every at: Moment {
    result.is_on_hold(at) == (@shows_hold(at) and not @is_retracted)
  }

  // A longer length never lets milk into the tank.
  claim if hours >= @dose.hours {
    every at: Moment {
      if @withholds(at) { result.withholds(at) }
    }
  }

  // An older store's hold only shows as time outside the dose's period. It has to be marked now, or
  // a longer length would hide it, and a shorter one after that would clear it.
  held = @held.union(@period.difference(@dose.period()))
  dose = Dose { ..@dose, hours }
  Treatment { ..self, dose, period: dose.period().union(held), held }
}
