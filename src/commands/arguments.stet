// Turns what was typed into values, and refuses a bad argument.
part of commands

pub data BadArgument { message: Text }

fn Farm.read_time(self, name: Str, text: Str) -> Moment {
  notation.parse_time(text, @local) catch problem {
    fail BadArgument { message: "{name} {problem.message}" }
  }
}

// Returns the times in order, each once.
fn Farm.read_collections(self, texts: [Text]) -> List<Moment> {
  var times = texts.map(text => @read_time("a collection", text))
  times.sort()
  times.dedup()
  times
}

spec fn Farm.was_typed(self, text: Str, moment: Moment) -> Bool {
  any notation.parse_time(typed, local) returned parsed {
    typed == text and identical(local, @local) and parsed == moment
  }
}

fn Farm.read_known(self, text: Str) -> Moment? {
  claim if succeeds {
    if result is some(time) { text != "now" and @was_typed(text, time) } else { text == "now" }
  }

  if text == "now" { none } else { @read_time("--known", text) }
}

fn span_of(start: Moment, end: Moment) -> Span {
  if start >= end {
    fail BadArgument { message: "--from has to be before --until" }
  }

  Span { start, end }
}

fn read_hours(text: Str) -> Hours {
  notation.parse_hours(text) else fail BadArgument {
    message: "--withhold has to be whole days and hours, such as 96h, 4d or 4d12h, up to 10000000h",
  }
}

fn refuse_late_end(given: Moment, hours: Hours) {
  if given + 1h * hours >= notation.latest {
    fail BadArgument { message: "the period has to end before 9999-12-30" }
  }
}

fn read_cow(text: Str) -> Cow {
  notation.parse_cow(text) else fail BadArgument {
    message: if notation.has_comma(text) {
      "a cow's tag can't have a comma. Name each cow separately"
    } else {
      "a cow's tag can't be blank or have control or invisible characters"
    },
  }
}

spec fn was_chosen(option: Text?, cow: Cow?) -> Bool {
  if option is some(text) {
    cow is not none and notation.parse_cow(text) == cow
  } else {
    cow is none
  }
}

fn read_chosen_cow(option: Text?) -> Cow? {
  claim if succeeds { was_chosen(option, result) }

  option.map(text => read_cow(text))
}

// cli takes an operand from anywhere, so the 12h of `--withhold 4d 12h` is among `treat`'s cows. It
// keeps them in the order that they were typed, and each word before the first option is one. So if
// n words come before that option, they're the first n cows, and the next cow is the first stray.
fn refuse_stray_word(cows: [Text]) {
  words = Env.args()[2..]  // These follow the store and the command.
  count_before_options =
    words.find_where(word => word.starts_with("--")) else panic("treat needs options")
  stray = cows.get(count_before_options) else return
  fail BadArgument {
    message: "\"{stray}\" isn't an option or its value, so nothing was recorded. "
      + "Put the cows before the options, and quotes around a value that has a space",
  }
}

fn read_medicine(text: Str) -> Text {
  if spelling.is_blank(text) { fail BadArgument { message: "--medicine can't be blank" } }
  unicode.trim(text)
}
