// Recording a treatment, and which words of a command may become cows.
import server/scenarios { run_command }
import ./helpers { failure, output, penicillin, rows, usage_message, with_records, with_store }

test "a treatment is recorded and listed" with scenarios {
  with_store(() => {
    expect output("list") == "0 treatments.\n"
    expect output("treat 17 {penicillin}").starts_with("Recorded at ")
    expect output("list") == """
      1 treatment.
      TREATMENT  COW  MEDICINE    GIVEN                   LENGTH  WITHHELD
      1          17   penicillin  2020-03-01T08:00+00:00  96h     2020-03-01T08:00+00:00 to 2020-03-05T08:00+00:00

      """
    expect output("init") == "The store already exists.\n"
    expect rows("treat uk9 --medicine calcium --given 2020-03-02T09:00 --withhold 0h")
      == ["2 UK9 calcium 03-02T09:00 0h never"]
    expect rows("list --cow Uk9") == ["2 UK9 calcium 03-02T09:00 0h never"]
  })
}

test "the same treatment isn't recorded twice" with scenarios {
  with_store(() => {
    expect rows("treat 17 9 17 {penicillin}").size == 2
    expect output("treat 9 {penicillin}").starts_with("Nothing was recorded")
    expect rows("treat 9 4 {penicillin}").map(row => row[..3]) == ["2 9", "3 4"]
    expect rows("list").size == 3
  })
}

test "a treatment that's entered again after a correction withholds in full" with scenarios {
  with_store(() => {
    _ = output("treat 17 {penicillin}")
    _ = output(each("release 1 --from 2020-03-02T00:00", "retract 1"))
    expect rows("treat 17 {penicillin}")
      == ["2 17 penicillin 03-01T08:00 96h 03-01T08:00 to 03-05T08:00"]
  })
}

test "four days are 96 hours, even when the clocks change" with scenarios {
  with_store(() => {
    command = "treat 17 --medicine penicillin --given 2020-03-27T08:00 --withhold 4d"
    expect run_command("TZ=CET-1CEST,M3.5.0,M10.5.0/3 farm {command}").stdout
      .ends_with("2020-03-27T08:00+01:00 to 2020-03-31T09:00+02:00\n")
  })
}

test "a treatment in the future gets a warning" with scenarios {
  with_store(() => {
    outcome = run_command("farm treat 17 --medicine m --given 2207-01-06T08:00 --withhold 4d")
    expect outcome.exit_code == 0 and outcome.stderr.contains("hasn't come yet")
  })
}

test "a treatment with a bad argument records nothing" with scenarios {
  with_store(() => {
    expect run_command("farm treat 17 --medicine m --given 2020-03-01 --withhold 4d")
      == failure(2, "--given needs a date and a time of day, such as 2027-01-06T06:00")
    expect run_command("farm treat 17 --medicine m --given 9999-01-01T00:00 --withhold 400d")
      == failure(2, "the period has to end before 9999-12-30")
    for command in [
      "farm treat {penicillin}",
      "farm treat 17 '' {penicillin}",
      "farm treat 17 {penicillin} --withhold 1h",
      "farm treat 17 --medicine ' ' --given 2020-03-01T08:00 --withhold 4d",
      "farm treat 17 --medicine m --given 2020-03-01T08:00 --withhold 4",
      "TZ=Nowhere/Land farm treat 17 {penicillin}",
    ] {
      expect run_command(command).exit_code == 2
    }

    expect rows("list").is_empty()
  })
}

test "a medicine with nothing visible is blank" with scenarios {
  command =
    each("treat 4 --given 2020-03-01T08:00 --withhold 4d", "amend 1", "relabel --withhold 4d")
  name = each("\u{feff}", "\u{2800}", "\u{200b} \u{200e}\t\u{a0}", "\u{7f}")
  with_records(() => {
    expect usage_message("{command} --medicine '{name}'") == "herd: --medicine can't be blank\n"
  })
}

// Every way to name a cow, with TAG in her place.
const namings: List<Text> = [
  "treat 9 TAG --medicine m --given 2020-03-01T08:00 --withhold 4d",
  "amend 1 --cow TAG",
  "list --cow TAG",
  "history --cow TAG",
  "collect 2020-03-02T06:00 --out TAG",
  "collect 2020-03-02T06:00 --in TAG",
]

test "a tag that only looks like 17 doesn't become another cow" with scenarios {
  with_store(() => {
    _ = output("treat 17 {penicillin}")

    // A spreadsheet saves its first cell with this mark in front.
    command = each(
      "treat \u{feff}17 {penicillin}",
      "amend 1 --cow \u{feff}17",
      "list --cow \u{feff}17",
      "history --cow \u{feff}17",
    )
    expect run_command("farm {command}").exit_code == 2
    expect rows("list --cow 17").size == 1 and rows("history").size == 1
  })
}

test "a tag with a blank Braille character doesn't become another cow" with scenarios {
  naming = each(namings)
  with_records(() => {
    expect usage_message(naming.replace("TAG", "42\u{2800}")).contains("invisible")
  })
}

test "two tags with a comma between them don't become one cow" with scenarios {
  with_store(() => {
    expect usage_message("treat 17,42 {penicillin}").contains("comma")
  })
}

test "wherever a cow is named, her tag may have a space but no comma" with scenarios {
  naming = each(namings)
  with_records(() => {
    for comma in [",", "，", "、", "،"] {
      for tag in ["17{comma}42", "17{comma} 42", "17{comma}", "{comma}42", "{comma}"] {
        expect usage_message(naming.replace("TAG", "'{tag}'")).contains("comma")
      }
    }

    _ = output(naming.replace("TAG", "'17 42'"))
  })
}

test "the second word of a length, a time or a name doesn't become a cow" with scenarios {
  (options, word) = each(
    ("--medicine 'Pen Strep' --given 2020-03-01T08:00Z --withhold 4d 12h", "12h"),
    ("--medicine 'Pen Strep' --given 2020-03-01T08:00 pm --withhold 4d", "pm"),
    ("--medicine Pen Strep --given 2020-03-01T08:00Z --withhold 4d", "Strep"),
  )
  with_store(() => {
    expect usage_message("treat 7 {options}").contains("\"{word}\"")
  })
}

// A word may be the same as a cow, a value or the command, or begin with a dash.
table Word | typed: Str {
  tag      | "17"
  spaced   | "UK 9"
  length   | "4d"
  command  | "treat"
  negative | "-3"
}

// `is_joined` types it as --name=value. Options are typed in order of `place`.
data Placing { place: u8, is_joined: Bool, words_after: List<Word> }

fn quoted(words: [Word]) -> Text { words.map(word => "'{word.typed}'").join(" ") }

test "treat records just the cows before its options, and refuses any later word" (
  first: Word,
  others: List<Word>,
  placings: [Placing; 5],
  has_later_words: Bool,
) with scenarios {
  options = [
    "--medicine m",
    "--given 2020-03-01T08:00",
    "--withhold 4d",
    "--note 17",
    "--despite-clock",
  ]
  named = [first] + others
  var command = "treat {quoted(named)}", later = List<Word>()
  for index in List.filled_by(5, i => i).sorted_by(i => placings[i].place) {
    Placing { is_joined, words_after, .. } = placings[index]
    command += " " + options[index].replace(" ", if is_joined { "=" } else { " " })
    if not has_later_words { continue }
    command += " " + quoted(words_after)
    later.extend(words_after)
  }

  with_store(() => {
    if later.first() is some(word) {
      expect usage_message(command).contains("\"{word.typed}\"")
    } else {
      _ = output(command)
      tags = Set.of(named.map(word => word.typed.upper_ascii())).keys()
      expect rows("list") == List.filled_by(
        tags.size,
        i => "{i + 1} {tags[i]} m 03-01T08:00 96h 03-01T08:00 to 03-05T08:00",
      )
    }
  })
}
