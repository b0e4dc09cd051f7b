// A sample of each command, for the tests that try one rule on all of them.
import server/scenarios { write_file }
import ./helpers { run_without_writing, with_collections, with_records }

pub type Topic = treatments | collections

pub table Sample | arguments: Str {
  init           | "farm init"
  treat          | "farm treat 4 5 6 --medicine meloxicam --given 2020-03-02T08:00 --withhold 5d"
  release        | "farm release 1 --from 2020-03-02T00:00 --until 2020-03-03T00:00"
  hold           | "farm hold 1 --from 2020-03-02T12:00 --until 2020-03-09T00:00"
  amend          | "farm amend 1 --cow 71 --withhold 7d --reset"
  retract        | "farm retract 1"
  relabel        | "farm relabel --medicine penicillin --withhold 2d"
  withheld       | "farm withheld 2020-03-02T06:00"
  collect        | "farm collect 2020-03-02T06:00 2020-03-04T06:00 --out 4"
  settle         | "farm settle 2020-03-02T06:00 2020-03-03T06:00 --note rang"
  cancel         | "farm cancel 2020-03-02T06:00 2020-03-03T06:00"
}

pub table Sample.topic(self) -> Topic {
  :init or :treat or :release or :hold or :amend or :retract or :relabel or :withheld => :treatments
  :collect or :settle or :cancel => :collections
}

// Runs the scene on a store that the sample works on.
pub fn Sample.with_its_store(self, scene: fn()) {
  match @topic() {
    :treatments => with_records(scene)
    :collections => with_collections(scene)
  }
}

// They ask what's known now, and what was known the day before the scene began.
pub fn Topic.questions(self) -> List<Text> {
  match self {
    :treatments => [
      "farm list",
      "farm history",
      "farm withheld 2020-03-02T06:00",
      "farm list --known 2020-03-11T12:00",
      "farm history --known 2020-03-11T12:00",
      "farm withheld 2020-03-02T06:00 --known 2020-03-11T12:00",
    ]
    :collections => [
      "farm doubts --all",
      "farm collections",
      "farm collections --history",
      "farm doubts --all --known 2020-03-13T00:00",
    ]
  }
}

// The samples that record something.
pub fn every_change() -> List<Sample> {
  Sample.all.filter(sample => sample is not :init | :withheld)
}

pub fn every_command() -> List<Text> {
  Sample.all.map(sample => copy sample.arguments) + Topic.all.flat_map(topic => topic.questions())
}

// The command has to say that the store is damaged, and neither answer nor write.
pub fn check_damage_reported(command: Str) {
  outcome = run_without_writing(command)
  expect outcome.exit_code == 3 and outcome.stdout == "" and outcome.stderr.contains("damaged")
}

// Puts back a head that lacks a confirmed record. No command may answer from it, or write.
pub fn check_refused(old_head: [u8], commands: List<Text> = every_command()) {
  write_file("farm/herd.head", old_head)
  for command in commands { check_damage_reported(command) }
}
