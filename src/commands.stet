// What each command does. Each checks its arguments, uses the store and returns the text to print.
import cli
import io
import system
import unicode
import zone { Zone }
import ./changes
import ./herd { Change, Herd }
import ./notation { format_time }
import ./report
import ./store
import ./treatment { Cow, Dose, Hours, Treatment }

pub data BadArgument { message: Text }

// The store's folder, and the zone in which times are typed and printed.
pub data Farm { folder: Path, local: Zone }

pub fn Farm.init(self) -> Text {
  if store.create(@folder) { "Created an empty store.\n" } else { "The store already exists.\n" }
}

pub data Treat {
  medicine: Text,   // what she was given
  given: Text,      // when she was given it
  withhold: Text,   // how long to keep her milk out, such as 96h or 4d
  note: Text = "",  // a remark for the history
}

pub Treat is cli.Cli {
  medicine as "--medicine NAME"
  given as "--given TIME"
  withhold as "--withhold LENGTH"
}

pub fn Farm.treat(self, cows: [Text], options: Treat) -> Text {
  medicine = read_medicine(options.medicine)
  given = @read_time("--given", options.given)
  hours = read_hours(options.withhold)
  doses = cows.map(cow => Dose { cow: read_cow(cow), medicine, given, hours })
  @check_dose(given, hours)

  wanted = Set.of(doses)
  @record(
    options.note,
    herd => changes.to_treat(herd, doses),
    entry => wanted.has(entry.treatment.dose) and entry.treatment.is_as_entered(),
  )
}

pub data Filter {
  cow: Text?,  // only this cow's treatments
}

pub Filter is cli.Cli { cow as "--cow COW" }

pub fn Farm.list(self, options: Filter) -> Text {
  cow = options.cow.map(text => read_cow(text))
  herd = store.snapshot(@folder).herd
  entries = herd.entries(herd.last_recorded, treatment => cow is none or treatment.dose.cow == cow)
  "{entries.size.with_noun("treatment", "treatments")}.\n" + report.treatments(entries, @local)
}

// Commits what `plan` returns, and shows the treatments that the command was about.
fn Farm.record<E>(
  self,
  note: Str,
  plan: fn(Herd) -> Change? fails E,
  is_shown: fn(herd.Entry) -> Bool,
) -> Text {
  var is_changed = false
  herd = store.change(@folder, note, before => {
    change = plan(before)
    is_changed = change is not none
    change
  }).herd

  outcome = if is_changed {
    "Recorded at {format_time(herd.last_recorded, @local)}.\n"
  } else {
    "Nothing was recorded, as the store already says so.\n"
  }

  outcome + report.treatments(herd.entries(herd.last_recorded, _ => true).filter(is_shown), @local)
}

fn Farm.check_dose(self, given: Moment, hours: Hours) {
  if given + 1h * hours >= notation.latest {
    fail BadArgument { message: "the period has to end before 9999-12-30" }
  }

  if given > Clock.now() {
    warn(
      "{format_time(given, @local)} hasn't come yet, and this treatment withholds nothing until then"
    )
  }
}

fn warn(message: Str) { io.print_error("herd: warning: {message}") }

fn Farm.read_time(self, name: Str, text: Str) -> Moment {
  notation.parse_time(text, @local) catch problem {
    fail BadArgument { message: "{name} {problem.message}" }
  }
}

fn read_hours(text: Str) -> Hours {
  notation.parse_hours(text) else fail BadArgument {
    message: "--withhold has to be whole days and hours, such as 96h, 4d or 4d12h, up to 10000000h",
  }
}

fn read_cow(text: Str) -> Cow {
  notation.parse_cow(text)
    else fail BadArgument { message: "a cow's tag can't be blank or have control characters" }
}

fn read_medicine(text: Str) -> Text {
  name = unicode.trim(text)
  if name.is_empty() { fail BadArgument { message: "--medicine can't be blank" } }
  name
}
