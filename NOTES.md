# Notes

## Open questions
- **Does "as known that morning" mean at the collection itself?** It's taken to: `--known then`
  counts what was recorded up to and including the moment of the collection. Any other time of that
  morning can be given instead.
- **Should a new time or length keep earlier corrections to part of the period?** Keeping a release
  could leave a hole in a longer period, and dropping a hold could clear her early. So the store
  refuses, until the farmer says with `--reset` that the period starts afresh.
- **May the farmer say when something was recorded?** No. It always comes from the clock, or what
  was known on a past morning could be rewritten. Old paper records count as known from the day that
  they're typed in.

## Rules that must always hold
1. A cow is withheld exactly when at least one of her periods covers the collection. A period covers
   its first moment, and not the moment at which it ends.
2. Correcting one treatment never clears a cow from another.
3. A correction to part of a period changes that part, and leaves the rest in force.
4. Nothing that I record later changes what was known earlier.
5. If the program is killed or the power fails, what it confirmed is there whole, and what it hadn't
   finished leaves no trace.
6. A missing or damaged store is an error, and never an answer that a cow is clear.
7. Commands that run at the same time lose none of each other's records.
