// Kills, power cuts and failing disks, and commands that run at the same time.
import tasks
import time
import server/scenarios { check_all_or_nothing, check_concurrent, power_loss, run_command, wait }
import ../main { with_machine }
import ./helpers {
  output, recording_time, rows, set_clock, store_files, versions, with_records, with_store,
}
import ./samples { Sample, Topic, every_change }

fn check_whole_or_not_at_all(sample: Sample) {
  check_all_or_nothing(
    sample.arguments,
    reads: sample.topic().questions(),
    ignored_files: store_files,
  )
}

// The answers to `withheld`, `list` and `history`, as known at that time.
fn known_at(time: Str) -> List<Text> {
  ["withheld 2020-03-02T06:00", "list", "history"].map(
    question => output("{question} --known {time}")
  )
}

test "a disk that fails during a question gives the right answer or none" with scenarios {
  question = each(Topic.treatments.questions())
  with_records(() => {
    answer = run_command(question).stdout
    outcome = simulate(() => run_command(question))
    if outcome.exit_code == 0 { expect outcome.stdout == answer }
    expect answer.starts_with(outcome.stdout)
  })
}

test "whatever fails, a store is created whole or not at all" with scenarios {
  with_machine(() => check_all_or_nothing("farm init", reads: ["farm list", "farm history"]))
}

test "whatever fails, the first change is made whole or not at all" with scenarios {
  set_time_limit(120s)
  with_store(() => {
    set_clock("03-12T12:00")
    check_whole_or_not_at_all(:treat)
  })
}

test "whatever fails, a change is made whole or not at all" with scenarios {
  set_time_limit(120s)
  sample = each(every_change())
  sample.with_its_store(() => check_whole_or_not_at_all(sample))
}

// The checks above accept whatever a run with no faults does. This one says what that has to be.
test "whatever fails, the past stands and the history gains the change once" with scenarios {
  set_time_limit(120s)
  with_records(() => {
    last_recorded = recording_time(output("retract 2"))
    (past, before) = (known_at(last_recorded), versions())
    dose = "meloxicam 03-02T08:00 120h 03-02T08:00 to 03-07T08:00"
    (sample, added): (Sample, List<Text>) = each(
      (Sample.treat, ["treated 3 4 {dose}", "treated 4 5 {dose}", "treated 5 6 {dose}"]),
      (Sample.amend, ["amended 1 71 penicillin 03-01T08:00 168h 03-01T08:00 to 03-08T08:00"]),
    )

    outcome = simulate(() => run_command(sample.arguments))
    set_clock("12-01T00:00")
    seen = versions()
    expect seen == before + added or (seen == before and outcome.exit_code != 0)
    expect known_at(last_recorded) == past

    // Whichever it was, it has now been shown to the farmer, and can't be taken back.
    power_loss()
    expect versions() == seen
    expect run_command(sample.arguments).exit_code == 0
    expect versions() == before + added and known_at(last_recorded) == past
  })
}

test "two commands at once act as if one ran after the other" with scenarios {
  set_time_limit(120s)
  first = each(Sample.all)

  // An amendment and a relabel also change which collections are in doubt.
  second =
    each(Sample.all.filter(other => other.topic() == first.topic() or other is :amend | :relabel))
  first.with_its_store(
    () => check_concurrent(first.arguments, second.arguments, reads: first.topic().questions())
  )
}

test "three corrections at once each build on the last, and leave the past alone" with scenarios {
  set_time_limit(120s)
  with_records(() => {
    past = known_at("2020-03-11T12:00")
    outputs = simulate(
      only: [],
      () => tasks.map_index(
        3,
        i => output("release 1 --from 2020-03-0{i + 2}T00:00 --until 2020-03-0{i + 2}T12:00"),
      ),
    )

    expect rows("list --cow 17") == [
      "1 17 penicillin 03-01T08:00 96h 03-01T08:00 to 03-02T00:00, 03-02T12:00 to 03-03T00:00, "
        + "03-03T12:00 to 03-04T00:00, 03-04T12:00 to 03-05T08:00",
    ]
    expect versions().size == 6 and known_at("2020-03-11T12:00") == past

    // What each one printed is what was known at the time that it printed.
    for printed in outputs {
      expect output("list --cow 17 --known {recording_time(printed)}").lines()[1..]
        == printed.lines()[1..]
    }
  })
}

test "an answer about the past stands, even if a correction was being committed" with scenarios {
  set_time_limit(120s)
  command = each(Sample.withheld.arguments, "farm list", "farm history")
  with_records(() => {
    // A clock that jumps back can file a commit before a time that was already asked about.
    (_, (question, answer)) = simulate(
      except: [:clock_jump],
      () => tasks.all(
        () => run_command(Sample.retract.arguments),
        () => {
          wait(1ms * each(0, 2, 5, 20))
          asked = "{command} --known {time.format(Clock.now() - 1us)}"
          (copy asked, run_command(asked))
        },
      ),
    )

    power_loss()
    if answer.exit_code == 0 { expect run_command(question) == answer }
  })
}
