// What happens while the clock is behind the last record.
import zone
import server/scenarios { move_clock, run_command }
import ../notation
import ./helpers {
  cows, failure, output, penicillin, recording_time, run_without_writing, set_clock,
  with_collections, with_records, with_store,
}
import ./samples { Sample, every_change }

test "only a forced change is recorded while the clock is over a minute behind" with scenarios {
  sample = each(every_change())
  behind = each(59s, 61s, 24h * 365)
  option = each("", "--despite-clock")
  sample.with_its_store(() => {
    last = notation.parse_time(recording_time(output("retract 2")), zone.Zone.new_utc())
    move_clock(last - behind - Clock.now())
    if behind > 60s and option == "" {
      outcome = run_without_writing(sample.arguments)
      expect outcome.exit_code == 1 and outcome.stdout == ""
      expect outcome.stderr.contains("--despite-clock")
    } else {
      outcome = run_command("{sample.arguments} {option}")
      expect outcome.exit_code == 0 and outcome.stderr.contains("the clock is behind")
      expect notation.parse_time(recording_time(outcome.stdout), zone.Zone.new_utc()) == last + 1us
    }
  })
}

test "a clock that's behind doesn't stop a command that records nothing" with scenarios {
  with_records(() => {
    set_clock("01-01T00:00")
    command = each(
      "treat 17 {penicillin}",
      "release 2 --from 2020-03-02T00:00",
      "amend 1 --reset",
      "relabel --medicine penicillin --withhold 4d",
    )
    outcome = run_command("farm {command}")
    expect outcome.exit_code == 0 and outcome.stdout.starts_with("Nothing was recorded")
    expect outcome.stderr.contains("warning: the clock is behind")
    expect run_command("farm retract 3") == failure(1, "treatment 3 doesn't exist")
  })
}

// The program can't tell whether the clock is wrong now, or was at the last record.
test "a clock that's behind is warned about, whichever way it errs" with scenarios {
  (first_clock, second_clock) = each(("03-01T09:00", "01-01T00:00"), ("12-01T00:00", "03-04T09:00"))
  with_store(() => {
    set_clock(first_clock)
    _ = output("treat 17 {penicillin}")
    set_clock(second_clock)
    outcome = run_command("farm retract 1 --despite-clock")
    expect outcome.stdout.starts_with("Recorded at 2020-{first_clock}")
    expect outcome.stderr.ends_with("so recording times may be too early or too late\n")
  })
}

test "a clock that goes back hides no record and backdates none" with scenarios {
  with_store(() => {
    _ = output("treat 17 {penicillin}")
    set_clock("03-02T00:00")
    expect run_command("farm treat 9 {penicillin} --despite-clock").stderr
      .contains("the clock is behind")
    answer = run_command("farm withheld 2020-03-02T06:00")
    expect answer.stdout.starts_with("2 cows") and answer.stderr.contains("the clock is behind")

    set_clock("03-11T00:00")
    expect cows("03-02T06:00 --known 2020-03-09T00:00") == []
  })
}

test "a clock that has fallen back doesn't change what was known that morning" with scenarios {
  with_store(() => {
    set_clock("03-01T09:00")
    _ = output("treat 17 {penicillin}")
    set_clock("03-03T09:00")
    expect cows("03-02T06:00 --known then") == ["17"]

    set_clock("01-01T00:00")
    outcome = run_command("farm retract 1")
    set_clock("03-03T09:05")
    expect cows("03-02T06:00 --known then") == ["17"]

    expect outcome.exit_code == 1 and outcome.stdout == ""
    for part in ["2020-01-01T00:00", "2020-03-01T09:00", "--despite-clock"] {
      expect outcome.stderr.contains(part)
    }
  })
}

test "with a good clock, --despite-clock does nothing" with scenarios {
  with_records(() => {
    expect output("treat 4 {penicillin} --despite-clock")
      .starts_with("Recorded at 2020-03-12T12:00")
    expect run_command("farm amend 1 --despite-clock").exit_code == 2
  })
}

test "--despite-clock doesn't record a collection that hasn't come" with scenarios {
  sample = each(Sample.collect, :settle, :cancel)
  with_collections(() => {
    set_clock("01-01T00:00")
    forced = run_command("{sample.arguments} --despite-clock")
    expect forced.stdout.starts_with("Recorded at 2020-03-12T12:00")
    expect run_command("farm collect 2020-03-13T06:00 --despite-clock").exit_code == 2
  })
}
