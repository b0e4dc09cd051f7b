// The commands that record, settle and cancel collections.
part of commands

pub data NoCollection { message: Text }

pub data Collect {
  kept_out: List<Text>,   // a cow that was kept out too
  milked_in: List<Text>,  // a cow that was milked in by mistake
  recording: Recording,
}

pub Collect is cli.Cli {
  kept_out as "--out COW"
  milked_in as "--in COW"
}

pub fn Farm.collect(self, texts: [Text], options: Collect) -> Text {
  times = @read_collections(texts)
  kept_out = Set.of(options.kept_out.map(text => read_cow(text)))
  milked_in = Set.of(options.milked_in.map(text => read_cow(text)))
  for cow in kept_out {
    if milked_in.has(cow) {
      fail BadArgument { message: "cow {cow} can't be both --out and --in" }
    }
  }

  now = Clock.now()
  (herd, is_changed) = @commit(options.recording, before => {
    if times.first_where(time => not before.is_final(time, now)) is some(time) {
      fail BadArgument {
        message: "{format_time(time, @local)} hasn't come yet, so it can't have been collected",
      }
    }

    changes.to_collect(before, times, kept_out, milked_in)
  })

  @outcome(herd, is_changed) + @collection_rows(herd, times)
}

// These are a Recording's options, but the note is required.
pub data Settle {
  note: Text,           // what was done about them
  despite_clock: Bool,  // record it even if the clock is behind the last record
}

pub Settle is cli.Cli { note as "--note TEXT" }

pub fn Farm.settle(self, texts: [Text], options: Settle) -> Text {
  times = @read_collections(texts)
  if unicode.trim(options.note).is_empty() { fail BadArgument { message: "--note can't be blank" } }

  recording = Recording { note: options.note, despite_clock: options.despite_clock }
  (herd, is_changed) = @commit_if_collected(recording, before => changes.to_settle(before, times))
  if not is_changed { return @outcome(herd, is_changed) }

  // The doubts that it settled are those that were open just before.
  var doubts = herd.open_doubts(times, herd.before_last_commit())
  for edit found in doubts { found.is_settled = true }
  @outcome(herd, is_changed) + report.doubts(doubts, @local)
}

pub fn Farm.cancel(self, texts: [Text], recording: Recording) -> Text {
  times = @read_collections(texts)
  (herd, is_changed) = @commit_if_collected(recording, before => changes.to_cancel(before, times))
  @outcome(herd, is_changed) + @collection_rows(herd, times)
}

// Like `commit`, for a plan that refuses a time that was never collected.
fn Farm.commit_if_collected(
  self,
  recording: Recording,
  plan: fn(Herd) -> Change? fails changes.NeverCollected,
) -> (Herd, Bool) {
  @commit(recording, plan) catch changes.NeverCollected(e) {
    time = format_time(e.time, @local)
    fail NoCollection { message: "no collection is on record at {time}, so nothing was recorded" }
  }
}

fn Farm.collection_rows(self, herd: Herd, times: [Moment]) -> Text {
  collections = herd.collections_at(times, herd.last_recorded)
  report.collections(collections, herd.doubts_in(collections, herd.last_recorded), @local)
}
