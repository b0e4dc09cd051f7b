// What the tests in this folder share: stores to start from, and ways to run a command on the
// simulated machine and to read what it printed or saved.
import time
import server/scenarios { CommandResult, move_clock, read_file_bytes, run_command }
import ../main { with_machine }

pub const penicillin: Str = "--medicine penicillin --given 2020-03-01T08:00 --withhold 4d"

// Runs a test's commands on a machine that has an empty store in the folder "farm".
pub fn with_store(scene: fn()) {
  with_machine(() => {
    set_clock("03-10T12:00")
    expect output("init") == "Created an empty store.\n"
    scene()
  })
}

// The records are made two days before the scene begins.
pub fn with_records(scene: fn()) {
  with_store(() => {
    _ = output("treat 17 9 {penicillin}")
    _ = output("release 2 --from 2020-03-02T00:00")
    set_clock("03-12T12:00")
    scene()
  })
}

// Cow 17 is in doubt at both collections, which are recorded on the day before the scene begins.
pub fn with_collections(scene: fn()) {
  with_records(() => {
    _ = output("collect 2020-03-02T06:00 2020-03-03T06:00")
    set_clock("03-13T12:00")
    scene()
  })
}

// Cow 17's treatment was entered after two collections, and the first of them has been settled.
pub fn with_settled_doubt(scene: fn()) {
  with_store(() => {
    _ = output("treat 17 {penicillin}")
    _ = output("collect 2020-03-02T06:00 2020-03-03T06:00")
    expect rows("settle 2020-03-02T06:00 --note rang")
      == ["03-02T06:00 17 1 penicillin 03-01T08:00 settled"]
    scene()
  })
}

// Sets the machine's date to this day and time of 2020.
pub fn set_clock(text: Str) {
  target = time.parse("2020-{text}:00Z") else panic("that's a time")
  move_clock(target - Clock.now())
}

// Runs a command that has to succeed with no warning.
pub fn output(command: Str) -> Text {
  outcome = run_command("farm {command}")
  expect outcome.exit_code == 0 and outcome.stderr == ""
  outcome.stdout
}

// Runs a command that has to succeed, and returns its warnings.
pub fn warnings(command: Str) -> Text {
  outcome = run_command("farm {command}")
  expect outcome.exit_code == 0
  outcome.stderr
}

pub fn failure(exit_code: Int, message: Str) -> CommandResult {
  CommandResult { exit_code, stderr: "herd: {message}\n" }
}

pub fn recording_time(printed: Str) -> Text {
  printed.lines()[0].trim_prefix("Recorded at ").trim_suffix(".")
}

// The rows of a command's table, with one space between cells. Times lose their year and offset.
pub fn rows(command: Str) -> List<Text> { rows_of(output(command)) }

pub fn rows_of(printed: Str) -> List<Text> {
  lines = printed.replace("2020-", "").replace("+00:00", "").lines()
  lines[min(2, lines.size)..].map(line => line.words().list().join(" "))
}

// A history's rows, with their recording times cut to the minute.
pub fn timed_rows(command: Str) -> List<Text> {
  rows(command).map(row => "{row[..11]} {row.cut(' ').1 else ""}")
}

pub fn history(options: Str) -> List<Text> { timed_rows("history {options}") }

// A history's rows, without their recording times.
pub fn versions() -> List<Text> { rows("history").map(row => copy (row.cut(' ').1 else "")) }

// The cow of each treatment that withholds milk from a collection in 2020.
pub fn cows(question: Str) -> List<Text> {
  rows("withheld 2020-{question}").map(row => copy row.words().list()[1])
}

// Each doubt's collection, cow, treatment and state.
pub fn doubts(options: Str) -> List<Text> {
  rows("doubts {options}").map(row => {
    cells = row.words().list()
    "{cells[0]} {cells[1]} {cells[2]} {cells[5]}"
  })
}

pub const store_files: List<Text> = ["farm/herd.log", "farm/herd.head"]

pub fn saved_head() -> List<u8> {
  read_file_bytes("farm/herd.head") else panic("there's a head")
}

pub fn saved_log() -> List<u8> { read_file_bytes("farm/herd.log") else panic("there's a log") }

fn saved_files() -> List<List<u8>?> { store_files.map(file => read_file_bytes(file)) }

// Like `run_command`, for a command that has to leave both of the store's files as they are.
pub fn run_without_writing(command: Str) -> CommandResult {
  before = saved_files()
  outcome = run_command(command)
  expect saved_files() == before
  outcome
}

// Runs a command that has to be refused as a bad argument and write nothing. Returns its message.
pub fn usage_message(command: Str) -> Text {
  outcome = run_without_writing("farm {command}")
  expect outcome.exit_code == 2 and outcome.stdout == ""
  outcome.stderr
}
