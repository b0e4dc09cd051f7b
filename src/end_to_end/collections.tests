// Recording, settling and cancelling collections, and the doubts that treatments cast on them.
import server/scenarios { move_clock, run_command }
import ./helpers {
  doubts, failure, output, penicillin, rows, saved_log, set_clock, timed_rows, warnings,
  with_settled_doubt, with_store,
}

test "a collection keeps out the cows that were withheld as known then" with scenarios {
  with_store(() => {
    expect output("collections") == "0 collections.\n"
    set_clock("03-01T09:00")
    _ = output("treat 17 9 {penicillin}")
    set_clock("03-02T09:00")
    _ = output("retract 2")
    set_clock("03-10T09:00")
    _ = output("retract 1")

    expect rows("collect 2020-03-03T06:00 2020-03-01T08:30 2020-03-02T06:00 2020-03-02T07:00+01:00")
      == ["03-01T08:30 none 0 0", "03-02T06:00 9, 17 0 0", "03-03T06:00 17 0 0"]
    expect output("collections").starts_with("3 collections.\n")
    expect output("collections --known 2020-03-10T08:00") == "0 collections.\n"
  })
}

test "entering a collection again adds or removes just the cows named" with scenarios {
  with_store(() => {
    set_clock("03-01T09:00")
    _ = output("treat 17 9 {penicillin}")
    set_clock("03-10T09:00")
    collect = "collect 2020-03-02T06:00"
    expect rows("{collect} --out uk3 --out 4 --out 4 --in 9") == ["03-02T06:00 4, 17, UK3 1 0"]
    expect rows("{collect} --out 5 --in 4") == ["03-02T06:00 5, 17, UK3 1 0"]

    log = saved_log()
    for options in ["", "--out 17", "--in 9 --note again"] {
      expect output("{collect} {options}").starts_with("Nothing was recorded")
      expect rows("{collect} {options}") == ["03-02T06:00 5, 17, UK3 1 0"]
    }

    expect saved_log() == log
    expect rows("collect 2020-03-03T06:00") == ["03-03T06:00 9, 17 0 0"]
  })
}

test "a collection with a bad argument records nothing" with scenarios {
  with_store(() => {
    expect run_command("farm collect 2020-03-02T06:00 2020-03-10T12:01")
      == failure(2, "2020-03-10T12:01+00:00 hasn't come yet, so it can't have been collected")
    expect run_command("farm collect 2020-03-02T06:00 --out uk3 --in ' UK3'")
      == failure(2, "cow UK3 can't be both --out and --in")
    for command in [
      "collect",
      "collect 2020-03-02",
      "collect 2020-03-02T06:00 --out ''",
      "collections --known then",
      "collections --known 2020-03-11T00:00",
    ] {
      expect run_command("farm {command}").exit_code == 2
    }

    expect rows("collections").is_empty()
  })
}

test "a treatment that was entered late puts the collections in its period in doubt"
    with scenarios {
  with_store(() => {
    expect output("doubts") == "0 collections in doubt, as known now.\n"
    _ = output("treat 17 9 4 17 {penicillin}")
    _ = output("treat 9 --medicine meloxicam --given 2020-03-01T08:00 --withhold 1h")
    set_clock("03-11T12:00")

    // These are the two ends of the period, and the moment before each.
    times = ["05T08:00", "05T07:59:59.999999", "01T08:00", "01T07:59:59.999999"]
    _ = output("collect {times.map(time => "2020-03-{time}").join(" ")} --out 4")
    expect doubts("") == [
      "03-01T08:00 9 2 open",
      "03-01T08:00 9 4 open",
      "03-01T08:00 17 1 open",
      "03-05T07:59:59.999999 9 2 open",
      "03-05T07:59:59.999999 17 1 open",
    ]
    expect output("doubts").starts_with("2 collections in doubt, as known now.\n")
    expect rows("collections").map(row => row[row.size - 5..])
      == ["4 0 0", "4 3 0", "4 2 0", "4 0 0"]
    expect output("doubts --known 2020-03-11T00:00")
      == "0 collections in doubt, as known at 2020-03-11T00:00+00:00.\n"
  })
}

test "doubts come and go with corrections, and the cows kept out stay as they were" with scenarios {
  with_store(() => {
    set_clock("03-01T09:00")
    _ = output("treat 17 {penicillin}")
    set_clock("03-10T09:00")
    expect rows("collect 2020-03-02T06:00") == ["03-02T06:00 17 0 0"]

    for (command, is_in_doubt) in [
      ("amend 1 --cow 71", true),
      ("release 1 --from 2020-03-02T06:00", false),
      ("hold 1 --from 2020-03-02T00:00 --until 2020-03-03T00:00", true),
      ("collect 2020-03-02T06:00 --out 71", false),
      ("collect 2020-03-02T06:00 --in 71", true),
      ("retract 1", false),
    ] {
      expect run_command("farm {command}").exit_code == 0
      expect doubts("") == if is_in_doubt { ["03-02T06:00 71 1 open"] } else { [] }
    }

    expect rows("collections") == ["03-02T06:00 17 0 0"]
  })
}

test "a treatment or a correction warns of just the doubts that it opens" with scenarios {
  with_settled_doubt(() => {
    for (command, count) in [
      ("treat 9 4 17 {penicillin}", "2 collections"),
      ("treat 9 {penicillin}", ""),
      ("treat 9 --medicine calcium --given 2020-03-02T06:00 --withhold 0h", ""),
      ("amend 1 --withhold 5d", ""),
      ("amend 1 --cow 71", "2 collections"),
      ("amend 1 --cow 17", "1 collection"),  // The other one was settled.
      ("amend 2 --medicine meloxicam", "2 collections"),
      ("release 2 --from 2020-03-03T00:00", ""),
      ("hold 2 --from 2020-03-01T00:00 --until 2020-03-04T00:00", "1 collection"),
      ("retract 2", ""),
      ("collect 2020-03-04T06:00", ""),
    ] {
      expected = if count == "" {
        ""
      } else {
        "herd: warning: this puts {count} in doubt. Run doubts to see which\n"
      }

      expect warnings(command) == expected
    }
  })
}

test "settling deals with just the open doubts of the collections named" with scenarios {
  with_settled_doubt(() => {
    expect doubts("") == ["03-03T06:00 17 1 open"]
    expect doubts("--all") == ["03-02T06:00 17 1 settled", "03-03T06:00 17 1 open"]
    expect output("doubts --all").starts_with("1 collection in doubt, as known now.\n")
    expect rows("collections") == ["03-02T06:00 none 0 1", "03-03T06:00 none 1 0"]

    both = "settle 2020-03-03T06:00 2020-03-02T06:00 --note again"
    expect rows(both) == ["03-03T06:00 17 1 penicillin 03-01T08:00 settled"]
    expect output(both) == "Nothing was recorded, as the store already says so.\n"
    expect output("doubts") == "0 collections in doubt, as known now.\n"
  })
}

test "a new treatment, cow or medicine is open, and a doubt that returns is settled"
    with scenarios {
  with_settled_doubt(() => {
    for (command, expected) in [
      ("amend 1 --cow 71", "71 1 open"),
      ("amend 1 --cow 17", "17 1 settled"),
      ("amend 1 --medicine meloxicam", "17 1 open"),
      ("amend 1 --medicine penicillin --given 2020-03-01T09:00", "17 1 settled"),
      ("amend 1 --withhold 1h", ""),
      ("amend 1 --withhold 4d", "17 1 settled"),
      ("collect 2020-03-02T06:00 --out 17", ""),
      ("collect 2020-03-02T06:00 --in 17", "17 1 settled"),
      ("retract 1", ""),
      ("treat 17 {penicillin}", "17 2 open"),
    ] {
      _ = warnings(command)
      expect doubts("--all").filter_map(row => row.strip_prefix("03-02T06:00 ")).join("; ")
        == expected
    }
  })
}

test "settling needs a note, and collections that are all on record" with scenarios {
  with_settled_doubt(() => {
    log = saved_log()
    expect run_command("farm settle 2020-03-03T06:00 2020-03-03T18:00 --note rang")
      == failure(1, "no collection is on record at 2020-03-03T18:00+00:00, so nothing was recorded")
    expect run_command("farm settle 2030-01-01T06:00 --note rang").exit_code == 1
    for note in ["", "--note ''", "--note ' \t\u{a0}'"] {
      expect run_command("farm settle 2020-03-03T06:00 {note}").exit_code == 2
    }

    expect saved_log() == log
  })
}

test "doubts and collections show a late treatment, a settlement and a mended tag" with scenarios {
  with_store(() => {
    move_clock(24h * 365 * 7)
    times = "2027-01-05T06:00Z 2027-01-02T06:00Z 2027-01-03T07:00+01:00 2027-01-04T06:00Z"
    for (command, is_warned) in [
      ("collect {times} --out 17 --out uk3", false),
      ("treat 17 42 --medicine penicillin --given 2027-01-02T08:00Z --withhold 70h", true),
      ("settle 2027-01-03T06:00Z --note 'rang the dairy, tank tested clear'", false),
      ("amend 1 --cow 9", true),
    ] {
      outcome = run_command("farm {command}")
      expect outcome.exit_code == 0 and outcome.stdout.starts_with("Recorded at ")
      expect outcome.stderr.contains("doubts") == is_warned
    }

    refused = run_command("farm settle 2027-01-04T06:00Z 2027-01-04T18:00Z --note 'rang again'")
    expect refused.exit_code == 1 and refused.stdout == ""
    expect output("doubts --all") == """
      2 collections in doubt, as known now.
      COLLECTION              COW  TREATMENT  MEDICINE    GIVEN                   STATE
      2027-01-03T06:00+00:00  9    1          penicillin  2027-01-02T08:00+00:00  open
      2027-01-03T06:00+00:00  42   2          penicillin  2027-01-02T08:00+00:00  settled
      2027-01-04T06:00+00:00  9    1          penicillin  2027-01-02T08:00+00:00  open
      2027-01-04T06:00+00:00  42   2          penicillin  2027-01-02T08:00+00:00  open

      """
    expect output("collections") == """
      4 collections.
      COLLECTION              OUT      OPEN  SETTLED
      2027-01-02T06:00+00:00  17, UK3  0     0
      2027-01-03T06:00+00:00  17, UK3  1     1
      2027-01-04T06:00+00:00  17, UK3  2     0
      2027-01-05T06:00+00:00  17, UK3  0     0

      """
  })
}

test "a cancelled collection has no doubts, until it's brought back as it was" with scenarios {
  with_settled_doubt(() => {
    _ = warnings("treat 4 9 {penicillin}")
    expect rows("collect 2020-03-02T06:00 --out 4 --out 5") == ["03-02T06:00 4, 5 1 1"]
    expect rows("cancel 2020-03-02T06:00") == ["03-02T06:00 cancelled 0 0"]
    expect doubts("--all").all(row => row.starts_with("03-03T06:00"))
    expect output("collections").starts_with("2 collections.\n")
    for command in ["cancel 2020-03-02T06:00", "settle 2020-03-02T06:00 --note rang"] {
      expect output(command).starts_with("Nothing was recorded")
    }

    (options, row) = each(("", "4, 5 1 1"), ("--in 5 --out 9", "4, 9 0 1"))
    expect rows("collect 2020-03-02T06:00 {options}") == ["03-02T06:00 {row}"]
  })
}

test "nothing is cancelled if one of the times was never collected" with scenarios {
  with_settled_doubt(() => {
    log = saved_log()
    expect run_command("farm cancel 2020-03-03T06:00 2020-03-04T06:00")
      == failure(1, "no collection is on record at 2020-03-04T06:00+00:00, so nothing was recorded")
    expect saved_log() == log
  })
}

test "the collections' history says when, what changed and why" with scenarios {
  with_store(() => {
    expect output("collections --history") == "0 records.\n"
    set_clock("03-01T09:00")
    _ = output("treat 17 9 42 {penicillin}")
    (first, second) = ("2020-03-01T06:00", "2020-03-02T06:00")
    commands = [
      "collect {second} {first} --in 42 --in 9 --note 'new\nhand'",
      "collect {second} --out 4 --out 17",
      "settle {second} --note 'rang the dairy'",
      "settle {second} --note 'nothing is open'",
      "cancel {first} {second} --note snow",
      "collect {first}",
      "collect {second} --in 4",
    ]
    for index, command in commands {
      set_clock("03-1{index}T12:00")
      _ = output(command)
    }

    all_rows = timed_rows("collections --history")
    expect all_rows == [
      "03-10T12:00 collected 03-01T06:00 new\u{fffd}hand kept out none",
      "03-10T12:00 collected 03-02T06:00 new\u{fffd}hand kept out 17; milked in 9, 42",
      "03-11T12:00 corrected 03-02T06:00 kept out 4",
      "03-12T12:00 settled 03-02T06:00 rang the dairy "
        + "treatment 2 (cow 9, penicillin), treatment 3 (cow 42, penicillin)",
      "03-14T12:00 cancelled 03-01T06:00 snow never happened",
      "03-14T12:00 cancelled 03-02T06:00 snow never happened",
      "03-15T12:00 restored 03-01T06:00 as it was",
      "03-16T12:00 restored 03-02T06:00 milked in 4",
    ]
    expect timed_rows("collections --history --known 2020-03-12T00:00") == all_rows[..3]
    expect rows("history").size == 3
  })
}
