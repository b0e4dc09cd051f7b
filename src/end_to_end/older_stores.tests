// Stores that older programs wrote. Farms have stores like them, so never write their files afresh:
// if one of these tests fails, it's the program that has to change.
import time
import server/scenarios { move_clock, run_command, write_file }
import ../layout
import ../main { with_machine }
import ./helpers { cows, output, rows, saved_log, versions, warnings }
import ./samples { check_refused }

// The first program wrote these.
const first_log: [u8] = embed "../first_release/herd.log"
const first_head: [u8] = embed "../first_release/herd.head"

// The last program before collections wrote these, with seals and a hold.
const sealed_log: [u8] = embed "../sealed_release/herd.log"
const sealed_head: [u8] = embed "../sealed_release/herd.head"

// The first program with relabel wrote these. They have two tags and a medicine that are now
// refused, and a relabel that missed a pasted name.
const relabel_log: [u8] = embed "../relabel_release/herd.log"
const relabel_head: [u8] = embed "../relabel_release/herd.head"

fn with_older_store(log: [u8], head: [u8], scene: fn()) {
  with_machine(() => {
    write_file("farm/herd.log", log)
    write_file("farm/herd.head", head)
    scene()
  })
}

test "a store that the first program wrote can be read and corrected" with scenarios {
  with_older_store(first_log, first_head, () => {
    recorded = "2027-01-06T05:40:31"
    dose = "penicillin 03-01T08:00 96h 03-01T08:00 to"
    calcium = "4 17 calcium 1969-12-31T23:59:59.999999 0h"
    all_rows = rows("history")
    expect all_rows == [
      "{recorded}.509460 treated 1 17 {dose} 03-05T08:00 mastitis",
      "{recorded}.509460 treated 2 RÓSA {dose} 03-05T08:00 mastitis",
      "{recorded}.509460 treated 3 9 {dose} 03-05T08:00 mastitis",
      "{recorded}.511192 treated {calcium} never",
      "{recorded}.512369 released 1 17 {dose} 03-02T00:00, 03-03T00:00 to 03-05T08:00",
      "{recorded}.513498 held 2 RÓSA {dose} 03-05T08:00, 03-07T00:00 to 03-08T00:00 the vet's advice",
      "{recorded}.514793 amended 3 71 cloxacillin 03-01T09:00 9600h 03-01T09:00 to 2021-04-05T09:00",
      "{recorded}.516126 retracted {calcium} retracted",
    ]
    expect cows("03-02T06:00") == ["71", "RÓSA"]
    expect cows("03-02T06:00 --known {recorded}.512368") == ["9", "17", "RÓSA"]
    expect rows("list --cow rósa").size == 1

    _ = output("retract 3")
    expect cows("03-02T06:00") == ["RÓSA"]
    expect rows("history")[..8] == all_rows
    expect saved_log().starts_with(first_log)
  })
}

test "a hold that the first program recorded still needs --reset" with scenarios {
  with_older_store(first_log, first_head, () => {
    expect run_command("farm amend 2 --withhold 1d").exit_code == 1
    expect cows("03-07T06:00") == ["71", "RÓSA"]
    _ = output("amend 2 --reset")
    expect cows("03-07T06:00") == ["71"]
  })
}

test "a hold that the first program recorded outlasts a longer and a shorter label" with scenarios {
  with_older_store(first_log, first_head, () => {
    _ = output("relabel --medicine penicillin --withhold 10d")
    expect rows("relabel --medicine penicillin --withhold 1d") == [
      "1 17 penicillin 03-01T08:00 24h 03-01T08:00 to 03-02T08:00",
      "2 RÓSA penicillin 03-01T08:00 24h 03-01T08:00 to 03-02T08:00, 03-07T00:00 to 03-08T00:00",
    ]
  })
}

test "the first change to an older store is protected from that store's head" with scenarios {
  with_older_store(first_log, first_head, () => {
    _ = output("retract 3")
    check_refused(first_head)
  })
}

test "an older store that was left by a kill still lacks the unfinished commit" with scenarios {
  // This is the head from before the last record, which retracts treatment 4.
  checksum = first_log.le32(644) else panic("the log has 717 bytes")
  with_older_store(first_log, layout.Head { size: 648, checksum }.encode(), () => {
    before = versions()
    expect before.size == 7
    _ = output("retract 3")
    expect versions().size == 8 and versions()[..7] == before
  })
}

test "an older store takes collections, and its other answers stay as they were" with scenarios {
  (log, head, count) = each((first_log, first_head, 3), (sealed_log, sealed_head, 2))
  with_older_store(log, head, () => {
    move_clock(24h)
    before = ["list", "history", "withheld 2020-03-04T06:00"].map(
      question => (copy question, output(question))
    )
    expect output("collections") == "0 collections.\n"
    expect rows("collect 2020-03-04T06:00") == ["03-04T06:00 none {count} 0"]
    expect rows("settle 2020-03-04T06:00 --note rang").size == count
    expect rows("collections") == ["03-04T06:00 none 0 {count}"]
    for (question, answer) in before { expect output(question) == answer }
    check_refused(head)
  })
}

test "an older store's odd names are shown and can be mended, and its relabel stays as it was"
    with scenarios {
  with_older_store(relabel_log, relabel_head, () => {
    move_clock(24h)
    listed = rows("list")
    expect listed == [
      "1 17,42 Pen Strep 03-01T08:00 96h 03-01T08:00 to 03-05T08:00",
      "2 9\u{2800} Pen\u{a0}Strep 03-01T08:00 48h 03-01T08:00 to 03-03T08:00",
      "3 5 \u{200b} 03-01T08:00 48h 03-01T08:00 to 03-03T08:00",
    ]
    expect cows("03-02T06:00") == ["5", "9\u{2800}", "17,42"]
    expect rows("collections") == ["03-02T06:00 17,42 2 0"]

    before = time.format(Clock.now())
    for command in [
      "amend 1 --cow 17",
      "amend 2 --cow 9",
      "amend 3 --medicine 'pen strep'",
      "relabel --medicine 'Pen Strep' --withhold 4d",
    ] {
      _ = warnings(command)
    }

    expect cows("03-04T06:00") == ["5", "9", "17"]
    expect rows("list --cow 17").size == 1 and rows("list --cow 9").size == 1
    expect rows("list --known {before}") == listed
  })
}
