// These tests run the real main on a simulated machine.
import tasks
import time
import server/scenarios {
  check_all_or_nothing, check_concurrent, move_clock, power_loss, run_command, start_command, wait,
}
import ./doubt_model { Dairy, Move }
import ./model { Facts, Model, Step, Steps, last_hour, typed }
import ./end_to_end/helpers {
  doubts, failure, history, output, penicillin, recording_time, rows, rows_of, saved_log, set_clock,
  store_files, timed_rows, versions, warnings, with_records, with_settled_doubt, with_store,
}
import ./end_to_end/samples { Sample, Topic, every_change }

// Runs a test's commands on a machine whose disk is empty.
pub fn with_machine(scene: fn()) { scenarios.run(main, autostart: false, scene) }

test "a reader that goes away ends the command with 141" with scenarios {
  with_store(() => {
    process = start_command("farm list")
    process.close_output()
    expect process.wait_for_exit(1m) == 141
  })
}

test "a collection keeps out the cows that were withheld as known then" with scenarios {
  with_store(() => {
    expect output("collections") == "0 collections.\n"
    set_clock("03-01T09:00")
    _ = output("treat 17 9 {penicillin}")
    set_clock("03-02T09:00")
    _ = output("retract 2")
    set_clock("03-10T09:00")
    _ = output("retract 1")

    expect rows("collect 2020-03-03T06:00 2020-03-01T08:30 2020-03-02T06:00 2020-03-02T07:00+01:00")
      == ["03-01T08:30 none 0 0", "03-02T06:00 9, 17 0 0", "03-03T06:00 17 0 0"]
    expect output("collections").starts_with("3 collections.\n")
    expect output("collections --known 2020-03-10T08:00") == "0 collections.\n"
  })
}

test "entering a collection again adds or removes just the cows named" with scenarios {
  with_store(() => {
    set_clock("03-01T09:00")
    _ = output("treat 17 9 {penicillin}")
    set_clock("03-10T09:00")
    collect = "collect 2020-03-02T06:00"
    expect rows("{collect} --out uk3 --out 4 --out 4 --in 9") == ["03-02T06:00 4, 17, UK3 1 0"]
    expect rows("{collect} --out 5 --in 4") == ["03-02T06:00 5, 17, UK3 1 0"]

    log = saved_log()
    for options in ["", "--out 17", "--in 9 --note again"] {
      expect output("{collect} {options}").starts_with("Nothing was recorded")
      expect rows("{collect} {options}") == ["03-02T06:00 5, 17, UK3 1 0"]
    }

    expect saved_log() == log
    expect rows("collect 2020-03-03T06:00") == ["03-03T06:00 9, 17 0 0"]
  })
}

test "a collection with a bad argument records nothing" with scenarios {
  with_store(() => {
    expect run_command("farm collect 2020-03-02T06:00 2020-03-10T12:01")
      == failure(2, "2020-03-10T12:01+00:00 hasn't come yet, so it can't have been collected")
    expect run_command("farm collect 2020-03-02T06:00 --out uk3 --in ' UK3'")
      == failure(2, "cow UK3 can't be both --out and --in")
    for command in [
      "collect",
      "collect 2020-03-02",
      "collect 2020-03-02T06:00 --out ''",
      "collections --known then",
      "collections --known 2020-03-11T00:00",
    ] {
      expect run_command("farm {command}").exit_code == 2
    }

    expect rows("collections").is_empty()
  })
}

test "a treatment that was entered late puts the collections in its period in doubt"
    with scenarios {
  with_store(() => {
    expect output("doubts") == "0 collections in doubt, as known now.\n"
    _ = output("treat 17 9 4 17 {penicillin}")
    _ = output("treat 9 --medicine meloxicam --given 2020-03-01T08:00 --withhold 1h")
    set_clock("03-11T12:00")

    // These are the two ends of the period, and the moment before each.
    times = ["05T08:00", "05T07:59:59.999999", "01T08:00", "01T07:59:59.999999"]
    _ = output("collect {times.map(time => "2020-03-{time}").join(" ")} --out 4")
    expect doubts("") == [
      "03-01T08:00 9 2 open",
      "03-01T08:00 9 4 open",
      "03-01T08:00 17 1 open",
      "03-05T07:59:59.999999 9 2 open",
      "03-05T07:59:59.999999 17 1 open",
    ]
    expect output("doubts").starts_with("2 collections in doubt, as known now.\n")
    expect rows("collections").map(row => row[row.size - 5..])
      == ["4 0 0", "4 3 0", "4 2 0", "4 0 0"]
    expect output("doubts --known 2020-03-11T00:00")
      == "0 collections in doubt, as known at 2020-03-11T00:00+00:00.\n"
  })
}

test "doubts come and go with corrections, and the cows kept out stay as they were" with scenarios {
  with_store(() => {
    set_clock("03-01T09:00")
    _ = output("treat 17 {penicillin}")
    set_clock("03-10T09:00")
    expect rows("collect 2020-03-02T06:00") == ["03-02T06:00 17 0 0"]

    for (command, is_in_doubt) in [
      ("amend 1 --cow 71", true),
      ("release 1 --from 2020-03-02T06:00", false),
      ("hold 1 --from 2020-03-02T00:00 --until 2020-03-03T00:00", true),
      ("collect 2020-03-02T06:00 --out 71", false),
      ("collect 2020-03-02T06:00 --in 71", true),
      ("retract 1", false),
    ] {
      expect run_command("farm {command}").exit_code == 0
      expect doubts("") == if is_in_doubt { ["03-02T06:00 71 1 open"] } else { [] }
    }

    expect rows("collections") == ["03-02T06:00 17 0 0"]
  })
}

test "settling deals with just the open doubts of the collections named" with scenarios {
  with_settled_doubt(() => {
    expect doubts("") == ["03-03T06:00 17 1 open"]
    expect doubts("--all") == ["03-02T06:00 17 1 settled", "03-03T06:00 17 1 open"]
    expect output("doubts --all").starts_with("1 collection in doubt, as known now.\n")
    expect rows("collections") == ["03-02T06:00 none 0 1", "03-03T06:00 none 1 0"]

    both = "settle 2020-03-03T06:00 2020-03-02T06:00 --note again"
    expect rows(both) == ["03-03T06:00 17 1 penicillin 03-01T08:00 settled"]
    expect output(both) == "Nothing was recorded, as the store already says so.\n"
    expect output("doubts") == "0 collections in doubt, as known now.\n"
  })
}

test "a new treatment, cow or medicine is open, and a doubt that returns is settled"
    with scenarios {
  with_settled_doubt(() => {
    for (command, expected) in [
      ("amend 1 --cow 71", "71 1 open"),
      ("amend 1 --cow 17", "17 1 settled"),
      ("amend 1 --medicine meloxicam", "17 1 open"),
      ("amend 1 --medicine penicillin --given 2020-03-01T09:00", "17 1 settled"),
      ("amend 1 --withhold 1h", ""),
      ("amend 1 --withhold 4d", "17 1 settled"),
      ("collect 2020-03-02T06:00 --out 17", ""),
      ("collect 2020-03-02T06:00 --in 17", "17 1 settled"),
      ("retract 1", ""),
      ("treat 17 {penicillin}", "17 2 open"),
    ] {
      _ = warnings(command)
      expect doubts("--all").filter_map(row => row.strip_prefix("03-02T06:00 ")).join("; ")
        == expected
    }
  })
}

test "settling needs a note, and collections that are all on record" with scenarios {
  with_settled_doubt(() => {
    log = saved_log()
    expect run_command("farm settle 2020-03-03T06:00 2020-03-03T18:00 --note rang")
      == failure(1, "no collection is on record at 2020-03-03T18:00+00:00, so nothing was recorded")
    expect run_command("farm settle 2030-01-01T06:00 --note rang").exit_code == 1
    for note in ["", "--note ''", "--note ' \t\u{a0}'"] {
      expect run_command("farm settle 2020-03-03T06:00 {note}").exit_code == 2
    }

    expect saved_log() == log
  })
}

test "a cancelled collection has no doubts, until it's brought back as it was" with scenarios {
  with_settled_doubt(() => {
    _ = warnings("treat 4 9 {penicillin}")
    expect rows("collect 2020-03-02T06:00 --out 4 --out 5") == ["03-02T06:00 4, 5 1 1"]
    expect rows("cancel 2020-03-02T06:00") == ["03-02T06:00 cancelled 0 0"]
    expect doubts("--all").all(row => row.starts_with("03-03T06:00"))
    expect output("collections").starts_with("2 collections.\n")
    for command in ["cancel 2020-03-02T06:00", "settle 2020-03-02T06:00 --note rang"] {
      expect output(command).starts_with("Nothing was recorded")
    }

    (options, row) = each(("", "4, 5 1 1"), ("--in 5 --out 9", "4, 9 0 1"))
    expect rows("collect 2020-03-02T06:00 {options}") == ["03-02T06:00 {row}"]
  })
}

test "nothing is cancelled if one of the times was never collected" with scenarios {
  with_settled_doubt(() => {
    log = saved_log()
    expect run_command("farm cancel 2020-03-03T06:00 2020-03-04T06:00")
      == failure(1, "no collection is on record at 2020-03-04T06:00+00:00, so nothing was recorded")
    expect saved_log() == log
  })
}

test "a treatment or a correction warns of just the doubts that it opens" with scenarios {
  with_settled_doubt(() => {
    for (command, count) in [
      ("treat 9 4 17 {penicillin}", "2 collections"),
      ("treat 9 {penicillin}", ""),
      ("treat 9 --medicine calcium --given 2020-03-02T06:00 --withhold 0h", ""),
      ("amend 1 --withhold 5d", ""),
      ("amend 1 --cow 71", "2 collections"),
      ("amend 1 --cow 17", "1 collection"),  // The other one was settled.
      ("amend 2 --medicine meloxicam", "2 collections"),
      ("release 2 --from 2020-03-03T00:00", ""),
      ("hold 2 --from 2020-03-01T00:00 --until 2020-03-04T00:00", "1 collection"),
      ("retract 2", ""),
      ("collect 2020-03-04T06:00", ""),
    ] {
      expected = if count == "" {
        ""
      } else {
        "herd: warning: this puts {count} in doubt. Run doubts to see which\n"
      }

      expect warnings(command) == expected
    }
  })
}

test "the collections' history says when, what changed and why" with scenarios {
  with_store(() => {
    expect output("collections --history") == "0 records.\n"
    set_clock("03-01T09:00")
    _ = output("treat 17 9 42 {penicillin}")
    (first, second) = ("2020-03-01T06:00", "2020-03-02T06:00")
    commands = [
      "collect {second} {first} --in 42 --in 9 --note 'new\nhand'",
      "collect {second} --out 4 --out 17",
      "settle {second} --note 'rang the dairy'",
      "settle {second} --note 'nothing is open'",
      "cancel {first} {second} --note snow",
      "collect {first}",
      "collect {second} --in 4",
    ]
    for index, command in commands {
      set_clock("03-1{index}T12:00")
      _ = output(command)
    }

    all_rows = timed_rows("collections --history")
    expect all_rows == [
      "03-10T12:00 collected 03-01T06:00 new\u{fffd}hand kept out none",
      "03-10T12:00 collected 03-02T06:00 new\u{fffd}hand kept out 17; milked in 9, 42",
      "03-11T12:00 corrected 03-02T06:00 kept out 4",
      "03-12T12:00 settled 03-02T06:00 rang the dairy "
        + "treatment 2 (cow 9, penicillin), treatment 3 (cow 42, penicillin)",
      "03-14T12:00 cancelled 03-01T06:00 snow never happened",
      "03-14T12:00 cancelled 03-02T06:00 snow never happened",
      "03-15T12:00 restored 03-01T06:00 as it was",
      "03-16T12:00 restored 03-02T06:00 milked in 4",
    ]
    expect timed_rows("collections --history --known 2020-03-12T00:00") == all_rows[..3]
    expect rows("history").size == 3
  })
}

test "doubts and collections show a late treatment, a settlement and a mended tag" with scenarios {
  with_store(() => {
    move_clock(24h * 365 * 7)
    times = "2027-01-05T06:00Z 2027-01-02T06:00Z 2027-01-03T07:00+01:00 2027-01-04T06:00Z"
    for (command, is_warned) in [
      ("collect {times} --out 17 --out uk3", false),
      ("treat 17 42 --medicine penicillin --given 2027-01-02T08:00Z --withhold 70h", true),
      ("settle 2027-01-03T06:00Z --note 'rang the dairy, tank tested clear'", false),
      ("amend 1 --cow 9", true),
    ] {
      outcome = run_command("farm {command}")
      expect outcome.exit_code == 0 and outcome.stdout.starts_with("Recorded at ")
      expect outcome.stderr.contains("doubts") == is_warned
    }

    refused = run_command("farm settle 2027-01-04T06:00Z 2027-01-04T18:00Z --note 'rang again'")
    expect refused.exit_code == 1 and refused.stdout == ""
    expect output("doubts --all") == """
      2 collections in doubt, as known now.
      COLLECTION              COW  TREATMENT  MEDICINE    GIVEN                   STATE
      2027-01-03T06:00+00:00  9    1          penicillin  2027-01-02T08:00+00:00  open
      2027-01-03T06:00+00:00  42   2          penicillin  2027-01-02T08:00+00:00  settled
      2027-01-04T06:00+00:00  9    1          penicillin  2027-01-02T08:00+00:00  open
      2027-01-04T06:00+00:00  42   2          penicillin  2027-01-02T08:00+00:00  open

      """
    expect output("collections") == """
      4 collections.
      COLLECTION              OUT      OPEN  SETTLED
      2027-01-02T06:00+00:00  17, UK3  0     0
      2027-01-03T06:00+00:00  17, UK3  1     1
      2027-01-04T06:00+00:00  17, UK3  2     0
      2027-01-05T06:00+00:00  17, UK3  0     0

      """
  })
}

test "a disk that fails during a question gives the right answer or none" with scenarios {
  question = each(Topic.treatments.questions())
  with_records(() => {
    answer = run_command(question).stdout
    outcome = simulate(() => run_command(question))
    if outcome.exit_code == 0 { expect outcome.stdout == answer }
    expect answer.starts_with(outcome.stdout)
  })
}

fn check_whole_or_not_at_all(sample: Sample) {
  check_all_or_nothing(
    sample.arguments,
    reads: sample.topic().questions(),
    ignored_files: store_files,
  )
}

test "whatever fails, a change is made whole or not at all" with scenarios {
  set_time_limit(120s)
  sample = each(every_change())
  sample.with_its_store(() => check_whole_or_not_at_all(sample))
}

test "whatever fails, the first change is made whole or not at all" with scenarios {
  set_time_limit(120s)
  with_store(() => {
    set_clock("03-12T12:00")
    check_whole_or_not_at_all(:treat)
  })
}

test "whatever fails, a store is created whole or not at all" with scenarios {
  with_machine(() => check_all_or_nothing("farm init", reads: ["farm list", "farm history"]))
}

test "two commands at once act as if one ran after the other" with scenarios {
  set_time_limit(120s)
  first = each(Sample.all)

  // An amendment and a relabel also change which collections are in doubt.
  second =
    each(Sample.all.filter(other => other.topic() == first.topic() or other is :amend | :relabel))
  first.with_its_store(
    () => check_concurrent(first.arguments, second.arguments, reads: first.topic().questions())
  )
}

// The answers to `withheld`, `list` and `history`, as known at that time.
fn known_at(time: Str) -> List<Text> {
  ["withheld 2020-03-02T06:00", "list", "history"].map(
    question => output("{question} --known {time}")
  )
}

// The checks above accept whatever a run with no faults does. This one says what that has to be.
test "whatever fails, the past stands and the history gains the change once" with scenarios {
  set_time_limit(120s)
  with_records(() => {
    last_recorded = recording_time(output("retract 2"))
    (past, before) = (known_at(last_recorded), versions())
    dose = "meloxicam 03-02T08:00 120h 03-02T08:00 to 03-07T08:00"
    (sample, added): (Sample, List<Text>) = each(
      (Sample.treat, ["treated 3 4 {dose}", "treated 4 5 {dose}", "treated 5 6 {dose}"]),
      (Sample.amend, ["amended 1 71 penicillin 03-01T08:00 168h 03-01T08:00 to 03-08T08:00"]),
    )

    outcome = simulate(() => run_command(sample.arguments))
    set_clock("12-01T00:00")
    seen = versions()
    expect seen == before + added or (seen == before and outcome.exit_code != 0)
    expect known_at(last_recorded) == past

    // Whichever it was, it has now been shown to the farmer, and can't be taken back.
    power_loss()
    expect versions() == seen
    expect run_command(sample.arguments).exit_code == 0
    expect versions() == before + added and known_at(last_recorded) == past
  })
}

test "three corrections at once each build on the last, and leave the past alone" with scenarios {
  set_time_limit(120s)
  with_records(() => {
    past = known_at("2020-03-11T12:00")
    outputs = simulate(
      only: [],
      () => tasks.map_index(
        3,
        i => output("release 1 --from 2020-03-0{i + 2}T00:00 --until 2020-03-0{i + 2}T12:00"),
      ),
    )

    expect rows("list --cow 17") == [
      "1 17 penicillin 03-01T08:00 96h 03-01T08:00 to 03-02T00:00, 03-02T12:00 to 03-03T00:00, "
        + "03-03T12:00 to 03-04T00:00, 03-04T12:00 to 03-05T08:00",
    ]
    expect versions().size == 6 and known_at("2020-03-11T12:00") == past

    // What each one printed is what was known at the time that it printed.
    for printed in outputs {
      expect output("list --cow 17 --known {recording_time(printed)}").lines()[1..]
        == printed.lines()[1..]
    }
  })
}

test "an answer about the past stands, even if a correction was being committed" with scenarios {
  set_time_limit(120s)
  command = each(Sample.withheld.arguments, "farm list", "farm history")
  with_records(() => {
    // A clock that jumps back can file a commit before a time that was already asked about.
    (_, (question, answer)) = simulate(
      except: [:clock_jump],
      () => tasks.all(
        () => run_command(Sample.retract.arguments),
        () => {
          wait(1ms * each(0, 2, 5, 20))
          asked = "{command} --known {time.format(Clock.now() - 1us)}"
          (copy asked, run_command(asked))
        },
      ),
    )

    power_loss()
    if answer.exit_code == 0 { expect run_command(question) == answer }
  })
}

// The steps are taken 40 minutes apart, during the hours that the treatments cover. So what was
// known at a collection differs from one collection to the next.
fn minute_of(step: Int) -> Int { 10 + 40 * step }

fn time_at(minute: Int) -> Text {
  "03-01T{(minute / 60).zero_pad(2)}:{(minute % 60).zero_pad(2)}"
}

fn check_answers(model: Model, known: Str) {
  for hour in 0..=last_hour {
    expect rows("withheld {typed(hour)} --known {known}") == model.withheld(hour)
  }

  expect rows("list --known {known}") == model.list(none)
  expect history("--known {known}") == model.history(none)
  for cow in 1..=2 {
    expect rows("list --cow {cow} --known {known}") == model.list(cow)
    expect history("--cow {cow} --known {known}") == model.history(cow)
  }
}

// Runs the steps after two treatments of one cow, and then asks every question at every time.
fn check_against_model(steps: [Step]) {
  with_store(() => {
    var model = Model.new()
    var knowledge: List<(Int, Model)> = [(0, model)]  // The model as it stood from each minute.
    for index, step in [Step.treat(1, [], :m, 0, 4), Step.treat(1, [], :m, 2, 4)] + steps {
      (now, note) = (time_at(minute_of(index)), "step{index}")
      set_clock(now)
      expect run_command("farm {step.command()} --note {note}").exit_code
        == model.take_step(step, now, note)
      expect history("") == model.history(none)
      knowledge.push((minute_of(index) + 1, model))
    }

    set_clock("04-01T00:00")
    check_answers(model, "now")
    for (minute, earlier) in knowledge { check_answers(earlier, "2020-{time_at(minute)}") }
    for hour in 0..=last_hour {
      (_, then) = knowledge.last_where(pair => pair.0 <= 60 * hour) else panic("one is at 00:00")
      expect rows("withheld {typed(hour)} --known then") == then.withheld(hour)
    }
  })
}

test "every answer, as known at every time, matches the model" (steps: Steps) with scenarios {
  set_time_limit(120s)
  check_against_model(steps)
}

// Generated steps seldom correct one treatment twice, which is where the corrections interact.
const corrections: List<Step> = [
  :treat(2, [1, 2], :m, 0, 4),
  :release(1, 1, 2),
  :release(1, 3, none),
  :hold(1, 1, 4),
  :hold(1, 0, 2),
  :amend(1, Facts { cow: 2, medicine: :n }),
  :amend(1, Facts { given: 2 }),
  :amend(1, Facts { length: 2 }),
  :amend(1, Facts { given: 1, length: 1, reset: true }),
  :amend(1, Facts { reset: true }),
  :retract(1),
  :relabel(:m, 1, none),
  :relabel(:m, 4, none),
  :relabel(:m, 3, 2),
]

test "each kind of change after each other matches the model" with scenarios {
  set_time_limit(120s)
  check_against_model([each(corrections), each(corrections)])
}

fn check_doubts(dairy: Dairy, known: Str) {
  for option in ["", "--all"] {
    printed = output("doubts {option} --known {known}")
    expect printed.starts_with("{dairy.in_doubt()} collection")
    expect rows_of(printed) == dairy.doubts(all: option != "")
  }

  printed = output("collections --known {known}")
  expect printed.starts_with("{dairy.collections().size} collection")
  expect rows_of(printed) == dairy.collections()
}

// Checks what each move prints, and then asks about doubts and collections as known after each.
fn check_against_dairy(moves: [Move]) {
  with_store(() => {
    var dairy = Dairy.new(), knowledge = List<(Text, Dairy, Text)>()
    for index, move in moves {
      minute = minute_of(index)
      set_clock(time_at(minute))
      outcome = run_command("farm {move.command()} --note move{index}")
      expected = dairy.make(move, minute)
      expect outcome.exit_code == expected.exit_code
      expect outcome.stdout.starts_with("Recorded at ") == expected.is_recorded
      if expected.rows is some(shown) { expect rows_of(outcome.stdout) == shown }
      expect outcome.stderr.contains("doubts") == (expected.warned > 0)
      if expected.warned > 0 {
        expect outcome.stderr.contains(" {expected.warned} collection")
      }

      log = output("collections --history")
      expect log.contains("move{index}") == (expected.is_recorded and move is not :step(_))
      knowledge.push(("2020-{time_at(minute + 1)}", dairy, log))
    }

    set_clock("04-01T00:00")
    check_doubts(dairy, "now")
    for (known, earlier, log) in knowledge {
      check_doubts(earlier, known)
      expect output("collections --history --known {known}") == log
    }
  })
}

// Cow 1's treatment is known at 01:00, and cow 2's isn't. Neither is known at 00:00.
const opening: List<Move> = [
  :step(:treat(1, [], :m, 0, 4)),
  :collect([0], none, none),
  :step(:treat(2, [], :m, 0, 4)),
]

type Moves = List<Move> where it.size <= 12

test "doubts and collections, as known at every time, match the model" (moves: Moves)
    with scenarios {
  set_time_limit(120s)
  check_against_dairy(opening + moves)
}

// Generated moves seldom undo each other, which is when a doubt goes and returns.
const reversals: List<Move> = [
  :step(:treat(2, [], :m, 0, 4)),
  :step(:amend(2, Facts { cow: 1 })),
  :step(:amend(2, Facts { cow: 2, medicine: :n })),
  :step(:amend(2, Facts { cow: 2, medicine: :m, reset: true })),
  :step(:release(2, 1, 2)),
  :step(:retract(2)),
  :step(:relabel(:m, 1, none)),
  :step(:relabel(:m, 3, none)),
  :collect([1, 2], none, none),
  :collect([1, 0], 2, none),
  :collect([1, 3], 1, 2),
  :collect([1], none, 1),
  :settle([1, 0]),
  :cancel([1]),
]

test "each kind of move after each other matches the model" with scenarios {
  set_time_limit(120s)
  check_against_dairy(
    opening + [:collect([1], none, none), :settle([1]), each(reversals), each(reversals)]
  )
}
