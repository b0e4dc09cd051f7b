// Times, lengths and cows as the farmer types and reads them.
import unicode
import zone { Zone }
import ./spelling
import ./treatment { Cow, Hours }

// 0001-01-02 and 9999-12-30. Between these, a time has a four-digit year in every zone.
const earliest = Moment.from_seconds(-62_135_510_400)
pub const latest = Moment.from_seconds(253_402_128_000)

pub table TimeProblem | message: Str {
  malformed           | "needs a date and a time of day, such as 2027-01-06T06:00"
  out_of_range        | "has to be after 0001-01-01 and before 9999-12-30"
  repeated            | "comes twice as the clocks go back, so add an offset such as +01:00"
  skipped             | "is skipped as the clocks go forward, so add an offset such as +01:00"
}

// Never guesses: a wrong hour here would let milk into the tank an hour early.
pub fn parse_time(text: Str, local: Zone) -> Moment {
  parsed = zone.parse_iso8601(text) else fail TimeProblem.malformed
  if not text.has(':') { fail TimeProblem.malformed }  // A date alone would be read as midnight.
  moment = match parsed.moment_in(local) {
    :unique(moment) => moment
    :ambiguous(_, _) => fail TimeProblem.repeated
    :skipped(_, _) => fail TimeProblem.skipped
  }

  if not earliest <= moment < latest { fail TimeProblem.out_of_range }
  moment
}

// The text is exact, so a time that was printed can be typed back in.
pub fn format_time(moment: Moment, local: Zone) -> Text {
  // An old offset such as -00:25:21 can't be written in hours and minutes.
  if local.offset_at(moment).seconds % 60 != 0 { return format_time(moment, Zone.new_utc()) }

  var text = local.format("%Y-%m-%dT%H:%M", moment)
  if moment.round_down(1m) != moment { text += local.format(":%S", moment) }
  micros = moment.micros().floor_mod(1_000_000)
  if micros != 0 { text += ".{micros.zero_pad(6)}" }
  text + local.format("%:z", moment)
}

// Reads 96h, 4d or 4d12h. A number without a unit is refused, since labels use both.
pub fn parse_hours(text: Str) -> Hours? {
  (before, after) = text.cut('d')
  rest = after else return count_of_hours(text)
  days = try Hours.of(try before.parse_digits(10))
  hours = if rest.is_empty() { 0 } else { try count_of_hours(rest) }
  Hours.of(days * 24 + hours)
}

fn count_of_hours(text: Str) -> Hours? {
  Hours.of(try (try text.strip_suffix("h")).parse_digits(10))
}

// "uk17" and " UK17" are the same cow. A tag with a character that can't be seen is refused, since
// it would look like one cow's and be filed under another. So is "17,42", which looks like two.
pub fn parse_cow(text: Str) -> Cow? {
  if has_comma(text) or text.chars.any(char => char.is_unsafe_to_print()) { return none }
  tag = unicode.upper(unicode.name_key(text))
  if tag.chars.all(char => is_visible(char)) { Cow.of(tag) } else { none }
}

// The others are what Chinese, Japanese and Arabic keyboards type for a comma.
pub fn has_comma(text: Str) -> Bool { text.chars.any(char => char is ',' | '，' | '、' | '،') }

// Of the blanks, only the plain space counts.
fn is_visible(char: Char) -> Bool {
  char == ' ' or (unicode.is_printable(char) and spelling.look_of(char) is :seen)
}
