// herd STORE COMMAND
//
// Reads the command line, runs the command, and turns its failure into a message and an exit code.
import bytes
import cli
import io
import system
import zone
import ./changes
import ./commands {
  Amend, BadArgument, BadClock, Collect, Doubts, Farm, Filter, Hold, Listing, NoCollection,
  Question, Recording, Relabel, Release, Settle, Treat,
}
import ./herd { Change, Commit, Herd, Number }
import ./store { StoreError }

// Every command writes through the functions whose claims say what they may write.
claim never uses files except [files.read, io.sync_parent, store.lock, store.create, store.append]
claim never uses store.append except [store.change]

// Apart from a seal, which is empty, all that's ever recorded is a change that one of the functions
// in `was_planned` planned for the records that had just been read. So what's proved of those is
// true of every command.
claim before store.append(_, _, record) {
  record.is_empty()
    or (last store.load returned stored and any commit: Commit {
      bytes.spells(record, commit) and was_planned(stored.herd, commit.change)
    })
}

spec fn was_planned(loaded: Herd, change: Change) -> Bool {
  (any changes.to_treat(herd, _) returned plan { identical(herd, loaded) and plan == change })
    or any changes.to_correct(herd, _, _) returned plan {
      identical(herd, loaded) and plan == change
    }
    or (any changes.to_relabel(herd, _, _) returned plan {
      identical(herd, loaded) and plan == change
    })
    or (any changes.to_collect(herd, _, _, _) returned plan {
      identical(herd, loaded) and plan == change
    })
    or (any changes.to_settle(herd, _) returned plan { identical(herd, loaded) and plan == change })
    or (any changes.to_cancel(herd, _) returned plan { identical(herd, loaded) and plan == change })
}

// Keeps a dairy herd's treatments and withholding periods, with all that was known of them earlier.
// It also keeps the milk collections, and says which are in doubt.
// A TIME looks like 2027-01-06T06:00, and is local unless it ends with Z or an offset.
data Options {
  folder: cli.File,  // the store's folder
  command: Command,
}

Options is cli.Cli { folder as "STORE", command as "COMMAND" }

type Cows = List<Text> where it.size > 0
type Times = List<Text> where it.size > 0

type Command =
  | init  // create an empty store
  | treat(cows: Cows, Treat)  // record a treatment of one or more cows
  | release(treatment: Number, Release)  // take part of a treatment's period away
  | hold(treatment: Number, Hold)  // add time to a treatment's period
  | amend(treatment: Number, Amend)  // correct a treatment's cow, medicine, time or length
  | retract(treatment: Number, Recording)  // record that a treatment never happened
  | relabel(Relabel)  // change the length of every treatment of one medicine, keeping any holds
  | withheld(time: Text, Question)  // list the cows whose milk is kept out of a collection
  | list(Filter)  // list the treatments
  | history(Filter)  // list every record and correction, oldest first
  | collect(times: Times, Collect)  // record collections, and the cows kept out of them
  | settle(times: Times, Settle)  // record that those collections' open doubts are dealt with
  | cancel(times: Times, Recording)  // record that those collections never happened
  | doubts(Doubts)  // list the treatments whose milk may have been collected
  | collections(Listing)  // list the collections, with counts of their doubts

const refused: u8 = 1
const usage_error: u8 = 2
const storage_error: u8 = 3
const closed_pipe: u8 = 141

fn run(options: Options) -> Text {
  farm = Farm { folder: options.folder.path(), local: zone.local(system.time_zone()) }
  match options.command {
    :init => farm.init()
    :treat(cows, treat) => farm.treat(cows, treat)
    :release(number, release) => farm.release(number, release)
    :hold(number, hold) => farm.hold(number, hold)
    :amend(number, amend) => farm.amend(number, amend)
    :retract(number, recording) => farm.retract(number, recording)
    :relabel(relabel) => farm.relabel(relabel)
    :withheld(collection, question) => farm.withheld(collection, question)
    :list(filter) => farm.list(filter)
    :history(filter) => farm.history(filter)
    :collect(times, collect) => farm.collect(times, collect)
    :settle(times, settle) => farm.settle(times, settle)
    :cancel(times, recording) => farm.cancel(times, recording)
    :doubts(doubts) => farm.doubts(doubts)
    :collections(listing) => farm.collections(listing)
  }
}

fn describe(problem: StoreError) -> Text {
  match problem {
    :no_store => "there's no store there. Check the name, or create one with init"
    :missing_head => "the store is damaged: herd.head is missing"
    :bad_head => "the store is damaged, or from a newer release: herd.head can't be read"
    :old_head(size) =>
      "the store is damaged: herd.head is older than herd.log, whose records go on past byte {size}"
    :bad_log(offset) =>
      "the store is damaged, or from a newer release: herd.log can't be read from byte {offset}"
    :unconfirmed(e) => "the change may not have been recorded, so run this again: {e.unquoted()}"
  }
}

fn report_error(exit_code: u8, message: Str) -> u8 {
  io.report(exit_code, "herd: {system.unquoted_line(message)}")
}

fn main() -> u8 {
  options = cli.read<Options>("herd", reject_repeats: true) catch e { return cli.report(e) }
  output = run(options) catch failure {
    return match failure {
      changes.Refused(e) => report_error(refused, "treatment {e.number} {e.reason}")
      changes.NoneSelected(_) =>
        report_error(refused, "no treatment matches, so nothing was recorded")
      NoCollection(e) => report_error(refused, e.message)
      BadClock(e) => report_error(refused, e.message)
      BadArgument(e) => report_error(usage_error, e.message)
      zone.UnknownZone(e) => report_error(usage_error, "{e}")
      StoreError(problem) => report_error(storage_error, describe(problem))
      io.Error(e) => report_error(storage_error, e.unquoted())
    }
  }

  io.write_stdout(output) catch e {
    if e.reason is :closed { return closed_pipe }
    return report_error(
      storage_error,
      "the command finished, but its output was lost: {e.unquoted()}",
    )
  }

  0
}
