// These tests run the real main on a simulated machine.
import server/scenarios { CommandResult, run_command, write_file }

// Runs a test's commands on a machine that has an empty store in the folder "farm".
fn with_store(scene: fn()) {
  scenarios.run(main, autostart: false, () => {
    expect output("init") == "Created an empty store.\n"
    scene()
  })
}

// Runs a command that has to succeed with no warning.
fn output(command: Str) -> Text {
  outcome = run_command("farm {command}")
  expect outcome.exit_code == 0 and outcome.stderr == ""
  outcome.stdout
}

// The rows of a command's table, with one space between cells. Times lose their year and offset.
fn rows(command: Str) -> List<Text> {
  lines = output(command).replace("2020-", "").replace("+00:00", "").lines()
  lines[min(2, lines.size)..].map(line => line.words().list().join(" "))
}

fn failure(exit_code: Int, message: Str) -> CommandResult {
  CommandResult { exit_code, stderr: "herd: {message}\n" }
}

const penicillin: Str = "--medicine penicillin --given 2020-03-01T08:00 --withhold 4d"

test "a treatment is recorded and listed" with scenarios {
  with_store(() => {
    expect output("list") == "0 treatments.\n"
    expect output("treat 17 {penicillin}").starts_with("Recorded at ")
    expect output("list") == """
      1 treatment.
      TREATMENT  COW  MEDICINE    GIVEN                   LENGTH  WITHHELD
      1          17   penicillin  2020-03-01T08:00+00:00  96h     2020-03-01T08:00+00:00 to 2020-03-05T08:00+00:00

      """
    expect output("init") == "The store already exists.\n"
    expect rows("treat uk9 --medicine calcium --given 2020-03-02T09:00 --withhold 0h")
      == ["2 UK9 calcium 03-02T09:00 0h never"]
    expect rows("list --cow Uk9") == ["2 UK9 calcium 03-02T09:00 0h never"]
  })
}

test "the same treatment isn't recorded twice" with scenarios {
  with_store(() => {
    expect rows("treat 17 9 17 {penicillin}").size == 2
    expect output("treat 9 {penicillin}").starts_with("Nothing was recorded")
    expect rows("treat 9 4 {penicillin}").map(row => row[..3]) == ["2 9", "3 4"]
    expect rows("list").size == 3
  })
}

test "four days are 96 hours, even when the clocks change" with scenarios {
  with_store(() => {
    command = "treat 17 --medicine penicillin --given 2020-03-27T08:00 --withhold 4d"
    expect run_command("TZ=CET-1CEST,M3.5.0,M10.5.0/3 farm {command}").stdout
      .ends_with("2020-03-27T08:00+01:00 to 2020-03-31T09:00+02:00\n")
  })
}

test "a treatment in the future gets a warning" with scenarios {
  with_store(() => {
    outcome = run_command("farm treat 17 --medicine m --given 2207-01-06T08:00 --withhold 4d")
    expect outcome.exit_code == 0 and outcome.stderr.contains("hasn't come yet")
  })
}

test "a treatment with a bad argument records nothing" with scenarios {
  with_store(() => {
    expect run_command("farm treat 17 --medicine m --given 2020-03-01 --withhold 4d")
      == failure(2, "--given needs a date and a time of day, such as 2027-01-06T06:00")
    expect run_command("farm treat 17 --medicine m --given 9999-01-01T00:00 --withhold 400d")
      == failure(2, "the period has to end before 9999-12-30")
    for command in [
      "farm treat {penicillin}",
      "farm treat 17 '' {penicillin}",
      "farm treat 17 {penicillin} --withhold 1h",
      "farm treat 17 --medicine ' ' --given 2020-03-01T08:00 --withhold 4d",
      "farm treat 17 --medicine m --given 2020-03-01T08:00 --withhold 4",
      "TZ=Nowhere/Land farm treat 17 {penicillin}",
    ] {
      expect run_command(command).exit_code == 2
    }

    expect rows("list").is_empty()
  })
}

test "a missing or damaged store gives no answer" with scenarios {
  with_store(() => {
    expect run_command("fram list")
      == failure(3, "there's no store there. Check the name, or create one with init")
    _ = output("treat 17 {penicillin}")
    write_file("farm/herd.log", "")
    expect run_command("farm list") == failure(
      3,
      "the store is damaged, or from a newer release: herd.log can't be read from byte 0",
    )
  })
}
