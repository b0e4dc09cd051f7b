// One dose of medicine for one cow, and the ways to correct its record.
import bytes { Bytes }
import ./period { Period, Span }

// An ear tag or a name.
pub type Cow = Text where it.size > 0

// Over a thousand years, so that the sum with any date that can be typed is exact.
pub type Hours = Int where 0 <= it <= 10_000_000

// What the farmer enters.
pub data Dose { cow: Cow, medicine: Text, given: Moment, hours: Hours }

pub fn Dose.period(self) -> Period {
  claim every at: Moment { result.covers(at) == (@given <= at < @given + 1h * @hours) }

  Period.between(@given, @given + 1h * @hours)
}

// `period` begins as the dose's own, and differs from it once a part has been corrected.
pub data Treatment { dose: Dose, period: Period, is_retracted: Bool = false }

pub Treatment is Bytes

pub fn Treatment.new(dose: Dose) -> Treatment { Treatment { dose, period: dose.period() } }

pub fn Treatment.withholds(self, at: Moment) -> Bool { not @is_retracted and @period.covers(at) }

// Whether the period is still just the one that the dose gives.
pub fn Treatment.is_as_entered(self) -> Bool { not @is_retracted and @period == @dose.period() }

// The facts to replace. With `reset`, the period starts afresh from the dose.
pub data Amendment {
  cow: Cow? = none,
  medicine: Text? = none,
  given: Moment? = none,
  hours: Hours? = none,
  reset: Bool = false,
}

pub type Correction = release(Span) | hold(Span) | amend(Amendment) | retract

pub table Refusal | message: Str {
  retracted       | "was retracted, so record a new treatment in its place"
  needs_reset     | "has corrections to part of its period. To discard them, add --reset"
}

pub fn Treatment.corrected(self, correction: Correction) -> Treatment {
  // A correction to part of the period changes that part, and leaves the rest in force.
  claim if correction is :release(part) and not @is_retracted {
    succeeds and result.dose == @dose and every at: Moment {
      result.withholds(at) == (@withholds(at) and not part.start <= at < part.end)
    }
  }

  claim if correction is :hold(part) and not @is_retracted {
    succeeds and result.dose == @dose and every at: Moment {
      result.withholds(at) == (@withholds(at) or part.start <= at < part.end)
    }
  }

  // Mending the cow or the medicine never clears any milk.
  claim if succeeds
      and correction is :amend(Amendment { given: none, hours: none, reset: false, .. }) {
    every at: Moment { result.withholds(at) == @withholds(at) }
  }

  if @is_retracted and correction is not :retract { fail Refusal.retracted }
  match correction {
    :release(part) => Treatment { ..self, period: @period.without(part) }
    :hold(part) => Treatment { ..self, period: @period.including(part) }
    :amend(amendment) => @amended(amendment)
    :retract => Treatment { ..self, is_retracted: true }
  }
}

fn Treatment.amended(self, amendment: Amendment) -> Treatment {
  dose = Dose {
    cow: amendment.cow else @dose.cow,
    medicine: amendment.medicine else @dose.medicine,
    given: amendment.given else @dose.given,
    hours: amendment.hours else @dose.hours,
  }

  if amendment.reset { return Treatment.new(dose) }
  if amendment.given is none and amendment.hours is none { return Treatment { ..self, dose } }

  // An earlier release could leave a hole in the new period, and dropping an earlier hold could
  // clear her too soon. Only the farmer can say which is right.
  if not @is_as_entered() { fail Refusal.needs_reset }
  Treatment.new(dose)
}
