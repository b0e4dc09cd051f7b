// Compares the commands with the models in model.tests and doubt_model.tests.
import server/scenarios { run_command }
import ../doubt_model { Dairy, Move }
import ../model { Facts, Model, Step, Steps, last_hour, typed }
import ./helpers { history, output, rows, rows_of, set_clock, with_store }

// The steps are taken 40 minutes apart, during the hours that the treatments cover. So what was
// known at a collection differs from one collection to the next.
fn minute_of(step: Int) -> Int { 10 + 40 * step }

fn time_at(minute: Int) -> Text {
  "03-01T{(minute / 60).zero_pad(2)}:{(minute % 60).zero_pad(2)}"
}

fn check_answers(model: Model, known: Str) {
  for hour in 0..=last_hour {
    expect rows("withheld {typed(hour)} --known {known}") == model.withheld(hour)
  }

  expect rows("list --known {known}") == model.list(none)
  expect history("--known {known}") == model.history(none)
  for cow in 1..=2 {
    expect rows("list --cow {cow} --known {known}") == model.list(cow)
    expect history("--cow {cow} --known {known}") == model.history(cow)
  }
}

// Runs the steps after two treatments of one cow, and then asks every question at every time.
fn check_against_model(steps: [Step]) {
  with_store(() => {
    var model = Model.new()
    var knowledge: List<(Int, Model)> = [(0, model)]  // The model as it stood from each minute.
    for index, step in [Step.treat(1, [], :m, 0, 4), Step.treat(1, [], :m, 2, 4)] + steps {
      (now, note) = (time_at(minute_of(index)), "step{index}")
      set_clock(now)
      expect run_command("farm {step.command()} --note {note}").exit_code
        == model.take_step(step, now, note)
      expect history("") == model.history(none)
      knowledge.push((minute_of(index) + 1, model))
    }

    set_clock("04-01T00:00")
    check_answers(model, "now")
    for (minute, earlier) in knowledge { check_answers(earlier, "2020-{time_at(minute)}") }
    for hour in 0..=last_hour {
      (_, then) = knowledge.last_where(pair => pair.0 <= 60 * hour) else panic("one is at 00:00")
      expect rows("withheld {typed(hour)} --known then") == then.withheld(hour)
    }
  })
}

test "every answer, as known at every time, matches the model" (steps: Steps) with scenarios {
  set_time_limit(120s)
  check_against_model(steps)
}

// Generated steps seldom correct one treatment twice, which is where the corrections interact.
const corrections: List<Step> = [
  :treat(2, [1, 2], :m, 0, 4),
  :release(1, 1, 2),
  :release(1, 3, none),
  :hold(1, 1, 4),
  :hold(1, 0, 2),
  :amend(1, Facts { cow: 2, medicine: :n }),
  :amend(1, Facts { given: 2 }),
  :amend(1, Facts { length: 2 }),
  :amend(1, Facts { given: 1, length: 1, reset: true }),
  :amend(1, Facts { reset: true }),
  :retract(1),
  :relabel(:m, 1, none),
  :relabel(:m, 4, none),
  :relabel(:m, 3, 2),
]

test "each kind of change after each other matches the model" with scenarios {
  set_time_limit(120s)
  check_against_model([each(corrections), each(corrections)])
}

fn check_doubts(dairy: Dairy, known: Str) {
  for option in ["", "--all"] {
    printed = output("doubts {option} --known {known}")
    expect printed.starts_with("{dairy.in_doubt()} collection")
    expect rows_of(printed) == dairy.doubts(all: option != "")
  }

  printed = output("collections --known {known}")
  expect printed.starts_with("{dairy.collections().size} collection")
  expect rows_of(printed) == dairy.collections()
}

// Checks what each move prints, and then asks about doubts and collections as known after each.
fn check_against_dairy(moves: [Move]) {
  with_store(() => {
    var dairy = Dairy.new(), knowledge = List<(Text, Dairy, Text)>()
    for index, move in moves {
      minute = minute_of(index)
      set_clock(time_at(minute))
      outcome = run_command("farm {move.command()} --note move{index}")
      expected = dairy.make(move, minute)
      expect outcome.exit_code == expected.exit_code
      expect outcome.stdout.starts_with("Recorded at ") == expected.is_recorded
      if expected.rows is some(shown) { expect rows_of(outcome.stdout) == shown }
      expect outcome.stderr.contains("doubts") == (expected.warned > 0)
      if expected.warned > 0 {
        expect outcome.stderr.contains(" {expected.warned} collection")
      }

      log = output("collections --history")
      expect log.contains("move{index}") == (expected.is_recorded and move is not :step(_))
      knowledge.push(("2020-{time_at(minute + 1)}", dairy, log))
    }

    set_clock("04-01T00:00")
    check_doubts(dairy, "now")
    for (known, earlier, log) in knowledge {
      check_doubts(earlier, known)
      expect output("collections --history --known {known}") == log
    }
  })
}

// Cow 1's treatment is known at 01:00, and cow 2's isn't. Neither is known at 00:00.
const opening: List<Move> = [
  :step(:treat(1, [], :m, 0, 4)),
  :collect([0], none, none),
  :step(:treat(2, [], :m, 0, 4)),
]

type Moves = List<Move> where it.size <= 12

test "doubts and collections, as known at every time, match the model" (moves: Moves)
    with scenarios {
  set_time_limit(120s)
  check_against_dairy(opening + moves)
}

// Generated moves seldom undo each other, which is when a doubt goes and returns.
const reversals: List<Move> = [
  :step(:treat(2, [], :m, 0, 4)),
  :step(:amend(2, Facts { cow: 1 })),
  :step(:amend(2, Facts { cow: 2, medicine: :n })),
  :step(:amend(2, Facts { cow: 2, medicine: :m, reset: true })),
  :step(:release(2, 1, 2)),
  :step(:retract(2)),
  :step(:relabel(:m, 1, none)),
  :step(:relabel(:m, 3, none)),
  :collect([1, 2], none, none),
  :collect([1, 0], 2, none),
  :collect([1, 3], 1, 2),
  :collect([1], none, 1),
  :settle([1, 0]),
  :cancel([1]),
]

test "each kind of move after each other matches the model" with scenarios {
  set_time_limit(120s)
  check_against_dairy(
    opening + [:collect([1], none, none), :settle([1]), each(reversals), each(reversals)]
  )
}
