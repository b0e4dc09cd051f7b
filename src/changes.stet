// Turns a request into the change to commit. A request that's already met needs none, so a command
// whose outcome was lost can simply be run again.
part changes/treatments, changes/collections

import ./collection {
  Collection, Collections, Event, Occasion, Settlement, Update, was_cancelled, was_collected,
  was_kept_out,
}
import ./doubt { Doubt }
import ./herd { Action, Change, Entry, Herd, Number, are_in_order, fits }
import ./spelling
import ./treatment { Correction, Cow, Dose, Hours, Treatment }
