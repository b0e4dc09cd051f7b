// Turns a request into the change to commit. A request that's already met needs none, so a command
// whose outcome was lost can simply be run again.
import ./herd { Change, Herd }
import ./treatment { Dose, Treatment }

pub fn to_treat(herd: Herd, doses: [Dose]) -> Change? {
  var known = Set<Dose>()
  for entry in herd.entries(herd.last_recorded, treatment => treatment.is_as_entered()) {
    known.add(entry.treatment.dose)
  }

  var treatments = List<Treatment>()
  for dose in doses {
    if known.has(dose) { continue }
    known.add(dose)
    treatments.push(Treatment.new(dose))
  }

  if treatments.is_empty() { none } else { Change.add(treatments) }
}
