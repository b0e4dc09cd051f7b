// The tables that the commands print.
import unicode
import zone { Zone }
import ./herd { Entry }
import ./notation { format_time }
import ./treatment { Treatment }

const columns: List<Text> = ["TREATMENT", "COW", "MEDICINE", "GIVEN", "LENGTH", "WITHHELD"]

pub fn treatments(entries: [Entry], local: Zone) -> Text {
  if entries.is_empty() { return "" }
  unicode.format_table(
    [columns] + entries.map(entry => cells(entry.number, entry.treatment, local)),
    [],
  )
}

fn cells(number: Int, treatment: Treatment, local: Zone) -> List<Text> {
  dose = treatment.dose
  given = format_time(dose.given, local)
  ["{number}", dose.cow, dose.medicine, given, "{dose.hours}h", describe_period(treatment, local)]
}

fn describe_period(treatment: Treatment, local: Zone) -> Text {
  if treatment.is_retracted { return "retracted" }
  if treatment.period.spans.is_empty() { return "never" }
  treatment.period.spans
    .map(span => "{format_time(span.start, local)} to {format_time(span.end, local)}")
    .join(", ")
}
