// Stores that are missing or damaged, or whose head is older than their log.
import server/scenarios { power_loss, read_file_bytes, remove_file, run_command, write_file }
import ../model { Steps }
import ./helpers {
  failure, output, penicillin, run_without_writing, saved_head, saved_log, store_files,
  with_records, with_store,
}
import ./samples { Sample, check_damage_reported, check_refused, every_change, every_command }

test "a missing or damaged store gives no answer" with scenarios {
  with_store(() => {
    expect run_command("fram list")
      == failure(3, "there's no store there. Check the name, or create one with init")
    _ = output("treat 17 {penicillin}")
    write_file("farm/herd.log", "")
    expect run_command("farm list") == failure(
      3,
      "the store is damaged, or from a newer release: herd.log can't be read from byte 0",
    )
  })
}

type Damage =
  | flipped_log
  | flipped_seal
  | short_log
  | lost_log
  | flipped_head
  | short_head
  | lost_head

test "every command refuses a damaged store, and leaves it as it is" with scenarios {
  command = each(every_command())
  damage = each(Damage.all)
  with_records(() => {
    path = if damage is :flipped_log | :flipped_seal | :short_log | :lost_log {
      store_files[0]
    } else {
      store_files[1]
    }

    var contents = read_file_bytes(path) else panic("the store has both files")
    match damage {
      :flipped_log | :flipped_seal | :flipped_head => {
        contents[contents.size - if damage is :flipped_log { 21 } else { 9 }] ^= 1
        write_file(path, contents)
      }
      :short_log | :short_head => write_file(path, contents[..contents.size - 1])
      :lost_log | :lost_head => remove_file(path)
    }

    check_damage_reported(command)
  })
}

test "the message about an old head says where its part of the log ends" with scenarios {
  with_store(() => {
    backup = saved_head()
    _ = output("treat 17 {penicillin}")
    write_file("farm/herd.head", backup)

    refusal = failure(
      3,
      "the store is damaged: herd.head is older than herd.log, whose records go on past byte 0",
    )
    expect run_without_writing("farm withheld 2020-03-02T06:00") == refusal
    expect run_without_writing("farm treat 9 {penicillin}") == refusal
  })
}

test "a head from a backup doesn't hide or erase the records made since" with scenarios {
  with_records(() => {
    backup = saved_head()
    _ = output("treat 30 {penicillin}")
    _ = output("treat 31 {penicillin}")
    check_refused(backup)
  })
}

test "a head from just before any kind of change doesn't hide or erase it" with scenarios {
  sample = each(every_change())
  sample.with_its_store(() => {
    head = saved_head()
    expect run_command(sample.arguments).stdout.starts_with("Recorded at ")
    check_refused(head)
  })
}

test "no head from before a confirmed change is accepted" (steps: Steps) with scenarios {
  set_time_limit(120s)
  with_store(() => {
    var old_heads = List<List<u8>>()
    for step in steps {
      head = saved_head()
      if run_command("farm {step.command()}").stdout.starts_with("Recorded") {
        old_heads.push(head)
      }
    }

    // With every command, there'd only be time for half as many runs.
    commands = Sample.all
      .filter(sample => sample.topic() is :treatments)
      .map(sample => copy sample.arguments)
    for head in old_heads { check_refused(head, commands) }
  })
}

test "an old head with a changed byte in the log doesn't hide or erase treatments" with scenarios {
  with_store(() => {
    _ = output("treat 1 {penicillin}")
    head = saved_head()
    for cow in 2..=4 { _ = output("treat {cow} {penicillin}") }
    var log = saved_log()
    log[128] ^= 1
    write_file("farm/herd.log", log)
    check_refused(head)
  })
}

test "an old head with a log that lost its last byte doesn't hide or erase a treatment"
    with scenarios {
  with_records(() => {
    head = saved_head()
    _ = output("treat 4 {penicillin}")
    log = saved_log()
    write_file("farm/herd.log", log[..log.size - 1])
    check_refused(head)
  })
}

// The second run may be the one that confirms it, by saying that the store already has it.
test "whatever fails, a change that's confirmed can't be hidden by an old head" with scenarios {
  set_time_limit(120s)
  with_records(() => {
    head = saved_head()
    if simulate(() => run_command(Sample.treat.arguments)).exit_code != 0 {
      expect run_command(Sample.treat.arguments).exit_code == 0
    }

    power_loss()
    check_refused(head)
  })
}

test "whatever befalls the next change, an old head can't hide a confirmed one" with scenarios {
  set_time_limit(120s)
  with_records(() => {
    head = saved_head()
    expect run_command(Sample.treat.arguments).exit_code == 0
    _ = simulate(() => run_command(Sample.retract.arguments))
    power_loss()
    check_refused(head)
  })
}

test "a run of failed changes is never taken for a head that's out of date" with scenarios {
  set_time_limit(120s)
  with_records(() => {
    for sample in [Sample.treat, :retract, :treat] {
      _ = simulate(() => run_command(sample.arguments))
      power_loss()
    }

    expect run_command("farm list").exit_code == 0
  })
}
