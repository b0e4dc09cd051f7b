// A model of collections and doubts, from their rules in README.md and NOTES.md. Like the
// model of treatments that it builds on, it shares no code with the commands.
import ./model { Model, Step, Tag, Withholding, shown, typed }

// Few enough that collections are often entered twice, and that the last may not have come yet.
type Hour = Int where 0 <= it <= 3
type Hours = List<Hour> where 1 <= it.size <= 3

pub type Move =
  | step(Step)
  | collect(Hours, kept_out: Tag?, milked_in: Tag?)
  | settle(Hours)
  | cancel(Hours)

fn typed_times(hours: [Hour]) -> Text { hours.map(hour => typed(hour)).join(" ") }

pub fn Move.command(self) -> Text {
  match self {
    :step(step) => step.command()
    :collect(hours, kept_out, milked_in) => {
      var command = "collect {typed_times(hours)}"
      if kept_out is some(cow) { command += " --out {cow}" }
      if milked_in is some(cow) { command += " --in {cow}" }
      command
    }
    :settle(hours) => "settle {typed_times(hours)}"
    :cancel(hours) => "cancel {typed_times(hours)}"
  }
}

type State = never_collected | collected | cancelled

// `is_out` has a flag for each cow, from cow 1.
data Tank { state: State = :never_collected, is_out: [Bool; 2] = [false, false] }

// A collection's hour, a treatment's number, a cow and a medicine.
type Key = (Int, Int, Int, Text)

fn key(hour: Int, one: Withholding) -> Key { (hour, one.number, one.cow, one.medicine) }

// `past` has the treatments as they stood after each minute at which they were changed.
pub type Dairy {
  treatments: Model = Model.new(),
  past: List<(Int, Model)> = [],
  tanks: List<Tank> = List.filled(4, Tank {}),
  settled: List<Key> = [],
}

pub fn Dairy.new() -> Dairy { Dairy {} }

// What a command should do. `rows` is none for a treatment's or a correction's, which the other
// model checks. `warned` is the number of collections to warn of.
pub data Outcome {
  exit_code: Int = 0,
  is_recorded: Bool = false,
  rows: List<Text>? = none,
  warned: Int = 0,
}

pub fn Dairy.make(edit self, move: Move, minute: Int) -> Outcome {
  before = copy self
  match move {
    :step(step) => {
      exit_code = @treatments.take_step(step, "", "")
      @past.push((minute, @treatments))
      return Outcome {
        exit_code,
        is_recorded: @treatments.history(none) != before.treatments.history(none),
        warned: [0, 1, 2, 3].count(
          hour => @open(hour)
            .any(one => not before.open(hour).any(was => key(hour, was) == key(hour, one)))
        ),
      }
    }
    :collect(hours, kept_out, milked_in) => {
      if hours.any(hour => 60 * hour > minute) or (kept_out is not none and kept_out == milked_in) {
        return Outcome { exit_code: 2 }
      }

      for hour in hours { @collect(hour, kept_out, milked_in) }
    }
    :settle(hours) | :cancel(hours) => {
      if hours.any(hour => @tanks[hour].state is :never_collected) {
        return Outcome { exit_code: 1 }
      }

      for hour in hours {
        if move is :cancel(_) {
          @tanks[hour].state = :cancelled
        } else {
          @settled.append(@open(hour).map(one => key(hour, one)))
        }
      }
    }
  }

  var rows = List<Text>()
  for hour in 0..=3 {
    match move {
      :settle(hours) if hours.has(hour) =>
        rows.append(before.open(hour).map(one => @doubt_row(hour, one)))
      :collect(hours, _, _) | :cancel(hours) if hours.has(hour) => rows.push(@collection_row(hour))
      else => {}
    }
  }

  Outcome { is_recorded: @tanks != before.tanks or @settled != before.settled, rows }
}

fn Dairy.collect(edit self, hour: Int, kept_out: Tag?, milked_in: Tag?) {
  edit tank = @tanks[hour]
  if tank.state is :never_collected
      and @past.last_where(pair => pair.0 < 60 * hour) is some((_, then)) {
    for one in then.withholding(hour) { tank.is_out[one.cow - 1] = true }
  }

  tank.state = :collected
  if kept_out is some(cow) { tank.is_out[cow - 1] = true }
  if milked_in is some(cow) { tank.is_out[cow - 1] = false }
}

fn Dairy.doubts_at(self, hour: Int) -> List<Withholding> {
  tank = @tanks[hour]
  @treatments.withholding(hour)
    .filter(one => tank.state is :collected and not tank.is_out[one.cow - 1])
}

fn Dairy.open(self, hour: Int) -> List<Withholding> {
  @doubts_at(hour).filter(one => not @settled.has(key(hour, one)))
}

fn Dairy.doubt_row(self, hour: Int, one: Withholding) -> Text {
  state = if @settled.has(key(hour, one)) { "settled" } else { "open" }
  "{shown(hour)} {one.cow} {one.number} {one.medicine} {shown(one.given)} {state}"
}

fn Dairy.collection_row(self, hour: Int) -> Text {
  out = match @tanks[hour] {
    Tank { state: :cancelled, .. } => "cancelled"
    Tank { is_out: [false, false], .. } => "none"
    Tank { is_out: [true, false], .. } => "1"
    Tank { is_out: [false, true], .. } => "2"
    else => "1, 2"
  }

  open = @open(hour).size
  "{shown(hour)} {out} {open} {@doubts_at(hour).size - open}"
}

// What each question should print.

pub fn Dairy.in_doubt(self) -> Int { [0, 1, 2, 3].count(hour => not @open(hour).is_empty()) }

pub fn Dairy.doubts(self, all: Bool) -> List<Text> {
  [0, 1, 2, 3].flat_map(
    hour => (if all { @doubts_at(hour) } else { @open(hour) }).map(one => @doubt_row(hour, one))
  )
}

pub fn Dairy.collections(self) -> List<Text> {
  [0, 1, 2, 3]
    .filter(hour => @tanks[hour].state is not :never_collected)
    .map(hour => @collection_row(hour))
}
