// What `withheld`, `list` and `history` say, as known at different times.
import time
import zone
import server/scenarios { run_command }
import ../notation
import ./helpers {
  cows, failure, history, output, penicillin, recording_time, rows, set_clock, with_store,
}

test "a collection at the start of a period is withheld, and one at its end isn't" with scenarios {
  with_store(() => {
    _ = output("treat 17 {penicillin}")
    expect cows("03-01T07:59:59.999999") == [] and cows("03-01T08:00") == ["17"]
    expect cows("03-05T07:59:59.999999") == ["17"] and cows("03-05T08:00") == []
  })
}

test "a treatment that was recorded late wasn't known that morning" with scenarios {
  with_store(() => {
    set_clock("03-01T09:00")
    _ = output("treat 17 {penicillin}")
    set_clock("03-02T18:00")
    _ = output("treat 9 {penicillin}")
    _ = output("treat 17 --medicine meloxicam --given 2020-03-01T08:00 --withhold 5d")

    expect cows("03-02T06:00 --known then") == ["17"]
    expect cows("03-02T06:00 --known 2020-03-02T17:59") == ["17"]
    expect cows("03-02T06:00") == ["9", "17", "17"]
    expect output("withheld 2020-03-02T06:00")
      .starts_with("2 cows withheld at 2020-03-02T06:00+00:00, as known now.\n")
    expect output("withheld 2020-03-01T08:30 --known then")
      == "0 cows withheld at 2020-03-01T08:30+00:00, as known at 2020-03-01T08:30+00:00.\n"
    expect rows("list --known 2020-03-02T06:00").size == 1
  })
}

test "the recording time that's printed is the first at which it was known" with scenarios {
  with_store(() => {
    recorded = recording_time(output("treat 17 {penicillin}"))
    moment = notation.parse_time(recorded, zone.Zone.new_utc())
    expect cows("03-02T06:00 --known {recorded}") == ["17"]
    expect cows("03-02T06:00 --known {time.format(moment - 1us)}") == []
  })
}

test "a future collection can be asked about, but not future knowledge" with scenarios {
  with_store(() => {
    set_clock("03-01T09:00")
    _ = output("treat 17 {penicillin}")
    expect cows("03-02T06:00") == ["17"]
    expect run_command("farm withheld 2020-03-02T06:00 --known then")
      == failure(2, "2020-03-02T06:00+00:00 hasn't come yet, so what's known then may still change")
  })
}

test "the history has every version, in the order that they were recorded" with scenarios {
  with_store(() => {
    expect output("history") == "0 records.\n"
    _ = output("treat 17 9 {penicillin} --note mastitis")
    set_clock("03-11T12:00")
    _ = output("amend 1 --cow 71 --note 'wrong tag'")
    set_clock("03-12T12:00")
    _ = output("release 1 --from 2020-03-04T08:00")

    all_rows = history("")
    expect all_rows == [
      "03-10T12:00 treated 1 17 penicillin 03-01T08:00 96h 03-01T08:00 to 03-05T08:00 mastitis",
      "03-10T12:00 treated 2 9 penicillin 03-01T08:00 96h 03-01T08:00 to 03-05T08:00 mastitis",
      "03-11T12:00 amended 1 71 penicillin 03-01T08:00 96h 03-01T08:00 to 03-05T08:00 wrong tag",
      "03-12T12:00 released 1 71 penicillin 03-01T08:00 96h 03-01T08:00 to 03-04T08:00",
    ]
    expect history("--cow 17") == [all_rows[0], all_rows[2], all_rows[3]]
    expect history("--known 2020-03-11T00:00") == all_rows[..2]
    expect history("--cow 71 --known 2020-03-11T00:00") == []
  })
}

test "a note can't forge a row" with scenarios {
  with_store(() => {
    _ = output("treat 17 {penicillin} --note 'one\ntwo'")
    expect history("").size == 1
  })
}
