// A model of the spec, which end_to_end/against_models.tests compares with the real commands. It
// shares no code with them. For each hour of each treatment, it flags whether that's withheld and
// whether it's on hold. It keeps every version in one list. The numbers are small, so that periods
// often meet.
type Hour = Int where 0 <= it <= 4
pub type Tag = Int where 1 <= it <= 2
type Which = Int where 1 <= it <= 3
pub type Medicine = m | n

// Every period ends by this hour.
pub const last_hour = 8

pub data Facts {
  cow: Tag? = none,
  medicine: Medicine? = none,
  given: Hour? = none,
  length: Hour? = none,
  reset: Bool = false,
}

pub type Step =
  | treat(Tag, others: List<Tag>, Medicine, given: Hour, length: Hour)
  | release(Which, Hour, until: Hour?)
  | hold(Which, Hour, until: Hour)
  | amend(Which, Facts)
  | retract(Which)
  | relabel(Medicine, length: Hour, start: Hour?)

pub type Steps = List<Step> where it.size <= 10

// An hour of the day on which everything happens, as the tests shorten it.
pub fn shown(hour: Int) -> Text { "03-01T{hour.zero_pad(2)}:00" }

pub fn typed(hour: Int) -> Text { "2020-{shown(hour)}" }

pub fn Step.command(self) -> Text {
  match self {
    :treat(first, others, medicine, given, length) => {
      tags = ([first] + others).map(cow => "{cow}").join(" ")
      "treat {tags} --medicine {medicine.name} --given {typed(given)} --withhold {length}h"
    }
    :release(n, start, none) => "release {n} --from {typed(start)}"
    :release(n, start, some(end)) => "release {n} --from {typed(start)} --until {typed(end)}"
    :hold(n, start, end) => "hold {n} --from {typed(start)} --until {typed(end)}"
    :amend(n, facts) => {
      var command = "amend {n}"
      if facts.cow is some(cow) { command += " --cow {cow}" }
      if facts.medicine is some(medicine) { command += " --medicine {medicine.name}" }
      if facts.given is some(given) { command += " --given {typed(given)}" }
      if facts.length is some(length) { command += " --withhold {length}h" }
      if facts.reset { command += " --reset" }
      command
    }
    :retract(n) => "retract {n}"
    :relabel(medicine, length, start) => {
      pasted = "\u{feff}{medicine.name.upper_ascii()}\u{2800}"  // It reads the same.
      command = "relabel --medicine {pasted} --withhold {length}h"
      if start is some(hour) { "{command} --from {typed(hour)}" } else { command }
    }
  }
}

data Modeled {
  cow: Int,
  medicine: Medicine,
  given: Int,
  length: Int,
  flags: List<Bool>,
  holds: List<Bool>,
  is_retracted: Bool = false,
}

fn modeled(cow: Int, medicine: Medicine, given: Int, length: Int) -> Modeled {
  flags = List.filled_by(last_hour + 1, hour => given <= hour < given + length)
  Modeled { cow, medicine, given, length, flags, holds: List.filled(last_hour + 1, false) }
}

fn Modeled.row(self, number: Int) -> Text {
  var pieces = List<Text>(), start = 0
  for hour, is_withheld in @flags {
    if not is_withheld {
      if start < hour { pieces.push("{shown(start)} to {shown(hour)}") }
      start = hour + 1
    }
  }

  period: Text = if @is_retracted {
    "retracted"
  } else if pieces.is_empty() {
    "never"
  } else {
    pieces.join(", ")
  }

  "{number} {@cow} {@medicine.name} {shown(@given)} {@length}h {period}"
}

data Event { number: Int, cow: Int, row: Text }

pub type Model { treatments: List<Modeled> = [], events: List<Event> = [] }

pub fn Model.new() -> Model { Model {} }

// Takes the step, and returns the exit code that its command should give.
pub fn Model.take_step(edit self, step: Step, recorded: Str, note: Str) -> Int {
  before = copy @treatments
  exit_code = change(edit @treatments, step)
  action = match step {
    :treat(_, _, _, _, _) => "treated"
    :release(_, _, _) => "released"
    :hold(_, _, _) => "held"
    :amend(_, _) | :relabel(_, _, _) => "amended"
    :retract(_) => "retracted"
  }

  for index, one in @treatments {
    if index < before.size and before[index] == one { continue }
    row = "{recorded} {action} {one.row(index + 1)} {note}"
    @events.push(Event { number: index + 1, cow: one.cow, row })
  }

  exit_code
}

fn change(edit treatments: List<Modeled>, step: Step) -> Int {
  match step {
    :treat(first, others, medicine, given, length) => for cow in [first] + others {
      dosed = modeled(cow, medicine, given, length)
      if not treatments.any(one => Modeled { ..one, holds: dosed.holds } == dosed) {
        treatments.push(dosed)
      }
    }
    :release(n, start, end) =>
      return set_flags(edit treatments, n, start, end else last_hour, false)
    :hold(n, start, end) => return set_flags(edit treatments, n, start, end, true)
    :amend(n, facts) => return amend(edit treatments, n, facts)
    :retract(n) => {
      if n > treatments.size { return 1 }
      treatments[n - 1].is_retracted = true
    }
    :relabel(medicine, length, start) =>
      return relabel(edit treatments, medicine, length, start else 0)
  }

  0
}

fn set_flags(edit treatments: List<Modeled>, n: Int, start: Int, end: Int, to: Bool) -> Int {
  if start >= end { return 2 }
  if n > treatments.size or treatments[n - 1].is_retracted { return 1 }
  for hour in start..end {
    treatments[n - 1].flags[hour] = to
    treatments[n - 1].holds[hour] = to
  }

  0
}

fn amend(edit treatments: List<Modeled>, n: Int, facts: Facts) -> Int {
  if facts == Facts {} { return 2 }
  if n > treatments.size or treatments[n - 1].is_retracted { return 1 }

  was = copy treatments[n - 1]
  var now = modeled(
    facts.cow else was.cow,
    facts.medicine else was.medicine,
    facts.given else was.given,
    facts.length else was.length,
  )
  if not facts.reset and was != modeled(was.cow, was.medicine, was.given, was.length) {
    if facts.given is not none or facts.length is not none { return 1 }
    now.flags = was.flags
    now.holds = was.holds
  }

  treatments[n - 1] = now
  0
}

fn relabel(edit treatments: List<Modeled>, medicine: Medicine, length: Int, start: Int) -> Int {
  var exit_code = 1
  for edit one in treatments {
    if one.is_retracted or one.medicine != medicine or one.given < start { continue }
    exit_code = 0
    if one.length == length { continue }
    one.length = length
    for hour in 0..=last_hour {
      one.flags[hour] = one.given <= hour < one.given + length or one.holds[hour]
    }
  }

  exit_code
}

pub data Withholding { cow: Int, number: Int, medicine: Text, given: Int }

// The treatments that withhold at that hour, by cow and then by number.
pub fn Model.withholding(self, hour: Int) -> List<Withholding> {
  var found = List<Withholding>()
  for cow in 1..=2 {
    for index, one in @treatments {
      if one.cow == cow and one.flags[hour] and not one.is_retracted {
        found.push(Withholding {
          cow,
          number: index + 1,
          medicine: one.medicine.name,
          given: one.given,
        })
      }
    }
  }

  found
}

// The rows that each question should print.

pub fn Model.withheld(self, hour: Int) -> List<Text> {
  @withholding(hour).map(one => @treatments[one.number - 1].row(one.number))
}

pub fn Model.list(self, cow: Int?) -> List<Text> {
  var rows = List<Text>()
  for index, one in @treatments {
    if cow is none or cow == one.cow { rows.push(one.row(index + 1)) }
  }

  rows
}

pub fn Model.history(self, cow: Int?) -> List<Text> {
  hers = @events.filter(event => cow is none or cow == event.cow).map(event => event.number)
  @events.filter(event => hers.has(event.number)).map(event => event.row)
}
