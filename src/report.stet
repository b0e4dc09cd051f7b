// The tables that the commands print.
import unicode
import zone { Zone }
import ./collection { Collections, RecordedEvent, Update }
import ./doubt { Doubt }
import ./herd { Entry, Number, Version }
import ./notation { format_time }
import ./treatment { Cow, Treatment }

const columns: List<Text> = ["TREATMENT", "COW", "MEDICINE", "GIVEN", "LENGTH", "WITHHELD"]

pub fn treatments(entries: [Entry], local: Zone) -> Text {
  if entries.is_empty() { return "" }
  unicode.format_table(
    [columns] + entries.map(entry => cells(entry.number, entry.treatment, local)),
    [],
  )
}

// `known` is none for an answer from all that has been recorded.
fn as_known(known: Moment?, local: Zone) -> Text {
  if known is some(time) { "as known at {format_time(time, local)}" } else { "as known now" }
}

pub fn withheld(entries: [Entry], collection: Moment, known: Moment?, local: Zone) -> Text {
  cows = Set.of(entries.map(entry => copy entry.treatment.dose.cow)).size.with_noun("cow", "cows")
  by_cow = entries.sorted_by(entry => tag_order(entry.treatment.dose.cow))
  "{cows} withheld at {format_time(collection, local)}, {as_known(known, local)}.\n"
    + treatments(by_cow, local)
}

pub fn history(versions: [(Number, Version)], local: Zone) -> Text {
  summary = "{versions.size.with_noun("record", "records")}.\n"
  if versions.is_empty() { return summary }

  var rows: List<List<Text>> = [["RECORDED", "ACTION"] + columns + ["NOTE"]]
  for (number, version) in versions {
    event: List<Text> = [format_time(version.recorded, local), version.action.name]
    rows.push(event + cells(number, version.treatment, local) + [version.note])
  }

  summary + unicode.format_table(rows, [])
}

pub fn in_doubt(found: [Doubt], known: Moment?, local: Zone) -> Text {
  count =
    Set.of(found.filter_map(doubt => if doubt.is_settled { none } else { doubt.collection })).size
  "{count.with_noun("collection", "collections")} in doubt, {as_known(known, local)}.\n"
    + doubts(found, local)
}

pub fn doubts(found: [Doubt], local: Zone) -> Text {
  if found.is_empty() { return "" }

  var rows: List<List<Text>> = [["COLLECTION", "COW", "TREATMENT", "MEDICINE", "GIVEN", "STATE"]]
  var times = Map<Moment, Text>()  // Each is in many rows, and is slow to format.
  var by_collection = found.group_by(doubt => doubt.collection).into_list()
  by_collection.sort_by(((time, _)) => time)
  for (time, group) in take by_collection {
    collection = format_time(time, local)
    for doubt in group.sorted_by(doubt => (tag_order(doubt.dose.cow), doubt.number)) {
      dose = doubt.dose
      given = times.get_or_insert_by(dose.given, () => format_time(dose.given, local))
      state = if doubt.is_settled { "settled" } else { "open" }
      rows.push([collection, dose.cow, "{doubt.number}", dose.medicine, given, state])
    }
  }

  unicode.format_table(rows, [])
}

pub fn collections(by_time: Collections, found: [Doubt], local: Zone) -> Text {
  if by_time.is_empty() { return "" }

  var open = Map<Moment, Int>(), settled = Map<Moment, Int>()
  for doubt in found {
    if doubt.is_settled {
      settled.increment(doubt.collection)
    } else {
      open.increment(doubt.collection)
    }
  }

  var rows: List<List<Text>> = [["COLLECTION", "OUT", "OPEN", "SETTLED"]]
  for time in by_time.keys().sorted() {
    collection = by_time[time]
    rows.push([
      format_time(time, local),
      if collection.is_cancelled { "cancelled" } else { describe_cows(collection.out.keys()) },
      "{open.get(time) else 0}",
      "{settled.get(time) else 0}",
    ])
  }

  unicode.format_table(rows, [])
}

// CHANGE comes last, since it can be very long, and the last column isn't padded.
pub fn collection_history(records: [RecordedEvent], local: Zone) -> Text {
  summary = "{records.size.with_noun("record", "records")}.\n"
  if records.is_empty() { return summary }

  var rows: List<List<Text>> = [["RECORDED", "ACTION", "COLLECTION", "NOTE", "CHANGE"]]
  for RecordedEvent { recorded, note, event } in records {
    (action, change) = describe_update(event.update)
    rows.push([
      format_time(recorded, local),
      action,
      format_time(event.collection, local),
      note,
      change,
    ])
  }

  summary + unicode.format_table(rows, [])
}

fn describe_update(update: Update) -> (Text, Text) {
  match update {
    :collect(occasion, kept_out, milked_in) => {
      var parts = List<Text>()
      if occasion is :collected or not kept_out.is_empty() {
        parts.push("kept out {describe_cows(kept_out)}")
      }

      if not milked_in.is_empty() { parts.push("milked in {describe_cows(milked_in)}") }
      (occasion.name, if parts.is_empty() { "as it was" } else { parts.join("; ") })
    }
    :settle(settlements) => {
      parts = settlements.map(one => "treatment {one.number} (cow {one.cow}, {one.medicine})")
      ("settled", parts.join(", "))
    }
    :cancel => ("cancelled", "never happened")
  }
}

// Shorter tags go first, so that 9 comes before 17.
fn tag_order(cow: Str) -> (Int, Str) { (cow.size, cow) }

fn describe_cows(cows: [Cow]) -> Text {
  if cows.is_empty() { "none" } else { cows.sorted_by(cow => tag_order(cow)).join(", ") }
}

fn cells(number: Number, treatment: Treatment, local: Zone) -> List<Text> {
  dose = treatment.dose
  given = format_time(dose.given, local)
  ["{number}", dose.cow, dose.medicine, given, "{dose.hours}h", describe_period(treatment, local)]
}

fn describe_period(treatment: Treatment, local: Zone) -> Text {
  if treatment.is_retracted { return "retracted" }
  if treatment.period.spans.is_empty() { return "never" }
  treatment.period.spans
    .map(span => "{format_time(span.start, local)} to {format_time(span.end, local)}")
    .join(", ")
}
