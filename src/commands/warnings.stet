// The warnings, which go to standard error and never stop a command.
part of commands

fn warn(message: Str) { io.print_error("herd: warning: {message}") }

fn Farm.warn_of_future_dose(self, given: Moment) {
  if given <= Clock.now() { return }
  time = format_time(given, @local)
  warn("{time} hasn't come yet, and this treatment withholds nothing until then")
}

// `entries` has every treatment that the last commit added or corrected.
fn warn_of_doubts(herd: Herd, entries: [Entry]) {
  count = doubt.opened_in(
    entries,
    herd.collections(herd.last_recorded),
    number => herd.treatment(number, herd.before_last_commit()),
  ).size
  if count == 0 { return }
  warn("this puts {count.with_noun("collection", "collections")} in doubt. Run doubts to see which")
}

fn Farm.warn_of_clock_behind(self, herd: Herd, now: Moment) {
  if now >= herd.last_recorded { return }
  last = format_time(herd.last_recorded, @local)
  warn(
    "the clock is behind the last record, at {last}, so recording times may be too early or too late"
  )
}
