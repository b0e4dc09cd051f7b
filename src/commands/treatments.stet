// The commands that record and correct treatments.
part of commands

pub data Treat {
  medicine: Text,  // what she was given
  given: Text,     // when she was given it
  withhold: Text,  // how long to keep her milk out, such as 96h or 4d
  recording: Recording,
}

pub Treat is cli.Cli {
  medicine as "--medicine NAME"
  given as "--given TIME"
  withhold as "--withhold LENGTH"
}

pub fn Farm.treat(self, cows: [Text], options: Treat) -> Text {
  refuse_stray_word(cows)
  medicine = read_medicine(options.medicine)
  given = @read_time("--given", options.given)
  hours = read_hours(options.withhold)
  doses = cows.map(cow => Dose { cow: read_cow(cow), medicine, given, hours })
  refuse_late_end(given, hours)
  @warn_of_future_dose(given)

  wanted = Set.of(doses)
  @commit_and_show_treatments(
    options.recording,
    herd => changes.to_treat(herd, doses),
    entry => wanted.has(entry.treatment.dose) and entry.treatment.is_as_entered(),
  )
}

pub data Release {
  start: Text,  // the first moment at which this treatment doesn't withhold
  end: Text?,   // when the rest of its period resumes. Without this, it doesn't
  recording: Recording,
}

pub Release is cli.Cli {
  start as "--from TIME"
  end as "--until TIME"
}

pub fn Farm.release(self, number: Number, options: Release) -> Text {
  end = if options.end is some(text) { @read_time("--until", text) } else { notation.latest }
  @correct_one_treatment(
    number,
    :release(span_of(@read_time("--from", options.start), end)),
    options.recording,
  )
}

pub data Hold {
  start: Text,  // the first moment to withhold
  end: Text,    // when the hold ends
  recording: Recording,
}

pub Hold is cli.Cli {
  start as "--from TIME"
  end as "--until TIME"
}

pub fn Farm.hold(self, number: Number, options: Hold) -> Text {
  part = span_of(@read_time("--from", options.start), @read_time("--until", options.end))
  @correct_one_treatment(number, :hold(part), options.recording)
}

pub data Amend {
  cow: Text?,       // the cow that was really treated
  medicine: Text?,  // what she was really given
  given: Text?,     // when she was really given it
  withhold: Text?,  // the right length of the period
  reset: Bool,      // discard earlier releases and holds
  recording: Recording,
} where reset or [cow, medicine, given, withhold].any(fact => fact is not none), "say what to amend"

pub Amend is cli.Cli {
  cow as "--cow COW"
  medicine as "--medicine NAME"
  given as "--given TIME"
  withhold as "--withhold LENGTH"
}

pub fn Farm.amend(self, number: Number, options: Amend) -> Text {
  amendment = Amendment {
    cow: options.cow.map(text => read_cow(text)),
    medicine: options.medicine.map(text => read_medicine(text)),
    given: options.given.map(text => @read_time("--given", text)),
    hours: options.withhold.map(text => read_hours(text)),
    reset: options.reset,
  }

  @correct_one_treatment(number, :amend(amendment), options.recording)
}

pub fn Farm.retract(self, number: Number, recording: Recording) -> Text {
  @correct_one_treatment(number, :retract, recording)
}

pub data Relabel {
  medicine: Text,  // the medicine whose treatments to change
  withhold: Text,  // the right length of their periods
  start: Text?,    // only those given at or after this time
  recording: Recording,
}

pub Relabel is cli.Cli {
  medicine as "--medicine NAME"
  withhold as "--withhold LENGTH"
  start as "--from TIME"
}

pub fn Farm.relabel(self, options: Relabel) -> Text {
  selection = changes.Selection {
    medicine: spelling.key(read_medicine(options.medicine)),
    start: options.start.map(text => @read_time("--from", text)),
  }

  hours = read_hours(options.withhold)
  @commit_and_show_treatments(
    options.recording,
    herd => {
      change = changes.to_relabel(herd, selection, hours)
      if change is some(:amend_all(entries)) {
        for entry in entries { refuse_late_end(entry.treatment.dose.given, hours) }
      }

      change
    },
    entry => selection.has(entry.treatment),
  )
}

fn Farm.correct_one_treatment(
  self,
  number: Number,
  correction: Correction,
  recording: Recording,
) -> Text {
  @commit_and_show_treatments(
    recording,
    herd => {
      change = changes.to_correct(herd, number, correction)
      if change is some(:revise(_, :amended, amended)) {
        refuse_late_end(amended.dose.given, amended.dose.hours)
        @warn_of_future_dose(amended.dose.given)
      }

      change
    },
    entry => entry.number == number,
  )
}

// `is_shown` picks the treatments that the command was about. It warns if they open any doubts.
fn Farm.commit_and_show_treatments<E>(
  self,
  recording: Recording,
  plan: fn(Herd) -> Change? fails E,
  is_shown: fn(Entry) -> Bool,
) -> Text {
  (herd, is_changed) = @commit(recording, plan)
  shown = herd.entries(herd.last_recorded, _ => true).filter(is_shown)
  if is_changed { warn_of_doubts(herd, shown) }
  @outcome(herd, is_changed) + report.treatments(shown, @local)
}
