// Correcting one treatment with `release`, `hold`, `amend` and `retract`.
import server/scenarios { move_clock, run_command }
import ./helpers {
  cows, failure, output, penicillin, rows, saved_log, set_clock, versions, with_store,
}

test "a correction splits a period, and the original is still known earlier" with scenarios {
  with_store(() => {
    _ = output("treat 17 {penicillin}")
    set_clock("03-12T12:00")
    expect rows("release 1 --from 2020-03-02T00:00 --until 2020-03-03T00:00")
      == ["1 17 penicillin 03-01T08:00 96h 03-01T08:00 to 03-02T00:00, 03-03T00:00 to 03-05T08:00"]
    expect cows("03-01T18:00") == ["17"] and cows("03-03T00:00") == ["17"]
    expect cows("03-02T00:00") == []
    expect cows("03-02T00:00 --known 2020-03-11T00:00") == ["17"]
  })
}

test "shortening one period never clears her from another" with scenarios {
  with_store(() => {
    _ = output("treat 17 {penicillin}")
    _ = output("treat 17 --medicine meloxicam --given 2020-03-02T08:00 --withhold 2d")
    _ = output(each("release 1 --from 2020-03-02T00:00", "amend 1 --withhold 1h", "retract 1"))
    expect cows("03-03T06:00") == ["17"]
    expect cows("03-04T18:00") == []
  })
}

test "a treatment of the wrong cow moves to the right one, with its hold" with scenarios {
  with_store(() => {
    _ = output("treat 17 {penicillin}")
    _ = output("hold 1 --from 2020-03-05T08:00 --until 2020-03-07T08:00")
    set_clock("03-12T12:00")
    _ = output("amend 1 --cow 71")
    expect cows("03-06T06:00") == ["71"]
    expect cows("03-06T06:00 --known 2020-03-11T00:00") == ["17"]

    expect run_command("farm amend 1 --withhold 5d") == failure(
      1,
      "treatment 1 has corrections to part of its period. To discard them, add --reset",
    )
    expect rows("amend 1 --withhold 5d --reset --medicine cloxacillin --given 2020-03-01T09:00")
      == ["1 71 cloxacillin 03-01T09:00 120h 03-01T09:00 to 03-06T09:00"]
  })
}

test "a hold within the period is recorded, and outlasts a shorter length" with scenarios {
  with_store(() => {
    set_clock("03-02T12:00")
    _ = output("treat 17 {penicillin}")
    hold = "hold 1 --from 2020-03-02T08:00 --until 2020-03-05T08:00"
    expect output("{hold} --note 'vet: residue test pending'").starts_with("Recorded at ")
    row = "1 17 penicillin 03-01T08:00 96h 03-01T08:00 to 03-05T08:00"
    expect versions() == ["treated {row}", "held {row} vet: residue test pending"]

    for repeated in [
      hold,
      "hold 1 --from 2020-03-03T00:00 --until 2020-03-05T08:00",
      "treat 17 {penicillin}",
      "release 1 --from 2020-03-05T08:00",
    ] {
      expect output(repeated).starts_with("Nothing was recorded") and rows(repeated) == [row]
    }

    expect run_command("farm amend 1 --withhold 1d") == failure(
      1,
      "treatment 1 has corrections to part of its period. To discard them, add --reset",
    )
    expect cows("03-03T06:00") == ["17"]
    expect output("amend 1 --withhold 1d --reset").starts_with("Recorded at ")
    expect cows("03-03T06:00") == []
  })
}

test "a hold inside the period prints the same row, and she's withheld until a reset"
    with scenarios {
  with_store(() => {
    move_clock(24h * 365 * 7)
    shown = """
      TREATMENT  COW  MEDICINE    GIVEN                   LENGTH  WITHHELD
      1          17   penicillin  2027-01-02T08:00+00:00  96h     2027-01-02T08:00+00:00 to 2027-01-06T08:00+00:00

      """
    for command in [
      "treat 17 --medicine penicillin --given 2027-01-02T08:00Z --withhold 4d --despite-clock",
      "hold 1 --from 2027-01-03T08:00Z --until 2027-01-06T08:00Z --note 'vet: residue test pending'",
    ] {
      expect output(command).starts_with("Recorded at ")
    }

    expect output("hold 1 --from 2027-01-04T00:00Z --until 2027-01-06T08:00Z")
      == "Nothing was recorded, as the store already says so.\n{shown}"
    refused = run_command("farm amend 1 --withhold 1d")
    expect refused.exit_code == 1 and refused.stdout == "" and refused.stderr.contains("--reset")
    expect output("withheld 2027-01-04T06:00Z")
      == "1 cow withheld at 2027-01-04T06:00+00:00, as known now.\n{shown}"
    expect output("amend 1 --withhold 1d --reset").starts_with("Recorded at ")
    expect output("withheld 2027-01-04T06:00Z")
      == "0 cows withheld at 2027-01-04T06:00+00:00, as known now.\n"
  })
}

test "a correction that's refused or changes nothing isn't recorded" with scenarios {
  with_store(() => {
    _ = output("treat 17 9 {penicillin}")
    expect rows("retract 2") == ["2 9 penicillin 03-01T08:00 96h retracted"]
    log = saved_log()

    expect run_command("farm retract 3") == failure(1, "treatment 3 doesn't exist")
    expect run_command("farm amend 2 --cow 4")
      == failure(1, "treatment 2 was retracted, so record a new treatment in its place")
    expect run_command("farm hold 1 --from 2020-03-09T00:00 --until 2020-03-09T00:00")
      == failure(2, "--from has to be before --until")
    expect run_command("farm amend 1 --given 9999-12-29T00:00")
      == failure(2, "the period has to end before 9999-12-30")
    expect run_command("farm amend 1").exit_code == 2
    expect run_command("farm retract 0").exit_code == 2
    expect output("release 1 --from 2020-03-05T08:00").starts_with("Nothing was recorded")
    expect output("retract 2").starts_with("Nothing was recorded")
    expect saved_log() == log
  })
}
