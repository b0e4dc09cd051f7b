// Giving all of one medicine's treatments another length.
import server/scenarios { move_clock, power_loss, run_command }
import ./helpers {
  cows, doubts, failure, output, penicillin, rows, saved_log, set_clock, usage_message, versions,
  warnings, with_records, with_settled_doubt, with_store,
}
import ./samples { Sample }

test "a relabel lengthens and shortens one medicine's periods, and --from narrows it"
    with scenarios {
  with_store(() => {
    move_clock(24h * 365 * 7)
    for command in [
      "treat 17 42 --medicine penicillin --given 2027-01-01T08:00Z --withhold 2d",
      "treat 9 --medicine Penicillin --given 2027-01-02T08:00Z --withhold 5d",
      "treat 17 --medicine 'penicillin LA' --given 2027-01-02T08:00Z --withhold 1d",
      "relabel --medicine PENICILLIN --withhold 96h --note 'the label says 96 hours'",
    ] {
      expect output(command).starts_with("Recorded at ")
    }

    expect output("relabel --medicine penicillin --withhold 4d --from 2027-01-02T09:00+01:00")
      == """
        Nothing was recorded, as the store already says so.
        TREATMENT  COW  MEDICINE    GIVEN                   LENGTH  WITHHELD
        3          9    Penicillin  2027-01-02T08:00+00:00  96h     2027-01-02T08:00+00:00 to 2027-01-06T08:00+00:00

        """
    expect run_command("farm relabel --medicine penicillin --withhold 7d --from 2027-01-02T08:01Z")
      == failure(1, "no treatment matches, so nothing was recorded")
    expect output("list") == """
      4 treatments.
      TREATMENT  COW  MEDICINE       GIVEN                   LENGTH  WITHHELD
      1          17   penicillin     2027-01-01T08:00+00:00  96h     2027-01-01T08:00+00:00 to 2027-01-05T08:00+00:00
      2          42   penicillin     2027-01-01T08:00+00:00  96h     2027-01-01T08:00+00:00 to 2027-01-05T08:00+00:00
      3          9    Penicillin     2027-01-02T08:00+00:00  96h     2027-01-02T08:00+00:00 to 2027-01-06T08:00+00:00
      4          17   penicillin LA  2027-01-02T08:00+00:00  24h     2027-01-02T08:00+00:00 to 2027-01-03T08:00+00:00

      """
  })
}

test "a relabel shows all that it selects, and amends just those with another length"
    with scenarios {
  with_store(() => {
    _ = output("treat 17 9 4 {penicillin}")
    _ = output("treat 5 --medicine penicillin --given 2020-03-02T08:00 --withhold 2d")
    _ = output("retract 2")
    _ = output("amend 3 --medicine meloxicam")
    _ = output("release 1 --from 2020-03-02T00:00")
    _ = output("release 4 --from 2020-03-03T00:00")
    before = versions()
    set_clock("03-12T12:00")

    row = "1 17 penicillin 03-01T08:00 48h 03-01T08:00 to 03-03T08:00"
    expect rows("relabel --medicine penicillin --withhold 2d --note misread")
      == [row, "4 5 penicillin 03-02T08:00 48h 03-02T08:00 to 03-03T00:00"]
    expect versions() == before + ["amended {row} misread"]
    expect rows("list --cow 17 --known 2020-03-11T00:00")
      == ["1 17 penicillin 03-01T08:00 96h 03-01T08:00 to 03-02T00:00"]
    expect rows("treat 6 {penicillin}")
      == ["5 6 penicillin 03-01T08:00 96h 03-01T08:00 to 03-05T08:00"]
  })
}

test "a relabel clears no time on hold, and no other treatment's period" with scenarios {
  with_store(() => {
    _ = output("treat 17 9 4 {penicillin}")
    _ = output("treat 9 --medicine meloxicam --given 2020-03-01T08:00 --withhold 4d")
    _ = output("hold 1 --from 2020-03-03T00:00 --until 2020-03-04T00:00")
    expect rows("relabel --medicine penicillin --withhold 1d")[0]
      == "1 17 penicillin 03-01T08:00 24h 03-01T08:00 to 03-02T08:00, 03-03T00:00 to 03-04T00:00"
    expect cows("03-03T06:00") == ["9", "17"]

    _ = output("amend 1 --reset")
    expect cows("03-03T06:00") == ["9"]
  })
}

test "a relabel warns once, and counts each collection that it puts in doubt once" with scenarios {
  with_settled_doubt(() => {
    _ = warnings("treat 9 4 {penicillin}")
    _ = output("collect 2020-03-06T06:00 2020-03-07T06:00")
    _ = output("collect 2020-03-08T06:00 --out 17 --out 9 --out 4")
    expect warnings("relabel --medicine penicillin --withhold 10d")
      == "herd: warning: this puts 2 collections in doubt. Run doubts to see which\n"
    expect doubts("--all").has("03-02T06:00 17 1 settled")
    expect warnings("relabel --medicine penicillin --withhold 9d") == ""
  })
}

test "a relabel that selects nothing, or has a bad argument, records nothing" with scenarios {
  with_store(() => {
    _ = output("treat 17 {penicillin}")
    _ = warnings("treat 9 --medicine penicillin --given 9999-01-01T00:00 --withhold 1d")
    _ = output("treat 4 --medicine calcium --given 2020-03-01T08:00 --withhold 0h")
    _ = output("retract 3")
    log = saved_log()

    expect run_command("farm relabel --medicine penicillin --withhold 400d")
      == failure(2, "the period has to end before 9999-12-30")
    for (options, exit_code) in [
      ("--medicine calcium --withhold 1d", 1),
      ("--medicine pen --withhold 1d", 1),
      ("--medicine penicillin", 2),
      ("--withhold 1d", 2),
      ("--medicine ' ' --withhold 1d", 2),
      ("--medicine pen --withhold 4", 2),
      ("--medicine penicillin --withhold 1d --from 2020-03-01", 2),
    ] {
      outcome = run_command("farm relabel {options}")
      expect outcome.exit_code == exit_code and outcome.stdout == ""
    }

    expect saved_log() == log
  })
}

test "a relabel matches the whole name, in any case and script" with scenarios {
  with_store(() => {
    for name in [
      "Pénicilline",
      "PE\u{301}NICILLINE",
      "pénicilline G",
      "penicilline",
      "pénicillin",
    ] {
      _ = output("treat 17 --medicine '{name}' --given 2020-03-01T08:00 --withhold 4d")
    }

    expect rows("relabel --medicine ' pÉnicilline\u{a0}' --withhold 0h")
      == ["1 17 Pénicilline 03-01T08:00 0h never", "2 17 PE\u{301}NICILLINE 03-01T08:00 0h never"]
    expect rows("list").count(row => row.contains(" 96h ")) == 3
  })
}

test "a relabel finds pasted names that look the same, and each keeps its spelling" with scenarios {
  names = ["Pen Strep", "Pen\u{a0}Strep", "\u{feff}Pen Strep", "Pen Strep\u{200e}"]
  with_store(() => {
    for index, name in names {
      _ = output("treat {index + 1} --medicine '{name}' --given 2020-03-01T08:00 --withhold 2d")
    }

    _ = output("relabel --medicine 'Pen Strep' --withhold 4d")
    expect cows("03-04T06:00") == ["1", "2", "3", "4"]
    log = saved_log()
    for index, name in names {
      _ = output("treat {index + 1} --medicine '{name}' --given 2020-03-01T08:00 --withhold 4d")
    }

    expect saved_log() == log
  })
}

test "mistyped tags are refused, and a relabel finds Pen Strep but not Pen-Strep" with scenarios {
  with_store(() => {
    move_clock(24h * 365 * 7)
    given = "--given 2027-01-02T08:00Z"
    dose = "--medicine 'Pen Strep' {given} --withhold 4d"
    expect usage_message("treat 17,42 {dose}").contains("comma")
    expect usage_message("treat 7 {dose} 12h").contains("12h")
    _ = usage_message("treat 42\u{2800} {dose}")
    for command in [
      "treat 42 --medicine \u{feff}Pen\u{a0}Strep {given} --withhold 2d",
      "treat 'UK 9' --medicine Pen-Strep {given} --withhold 2d",
      "relabel --medicine 'pen  strep\u{200e}' --withhold 4d",
    ] {
      expect output(command).starts_with("Recorded at ")
    }

    expect output("withheld 2027-01-05T06:00Z") == """
      1 cow withheld at 2027-01-05T06:00+00:00, as known now.
      TREATMENT  COW  MEDICINE   GIVEN                   LENGTH  WITHHELD
      1          42   \u{feff}Pen\u{a0}Strep  2027-01-02T08:00+00:00  96h     2027-01-02T08:00+00:00 to 2027-01-06T08:00+00:00

      """
  })
}

test "whatever fails, a relabel changes all that it selects or none, and no others" with scenarios {
  set_time_limit(120s)
  with_records(() => {
    _ = output(Sample.treat.arguments.trim_prefix("farm "))
    before = rows("list")
    after = ["1 17", "2 9"].map(
      start => "{start} penicillin 03-01T08:00 48h 03-01T08:00 to 03-03T08:00"
    ) + before[2..]

    outcome = simulate(() => run_command(Sample.relabel.arguments))
    power_loss()
    set_clock("12-01T00:00")
    seen = rows("list")
    expect seen == after or (seen == before and outcome.exit_code != 0)
    expect run_command(Sample.relabel.arguments).exit_code == 0
    expect rows("list") == after and versions().count(row => row.starts_with("amended")) == 2
  })
}
