# Notes

## Open questions
None.

## Rules that must always hold
1. A cow is withheld exactly when at least one of her periods covers the collection. A period covers
   its first moment, and not the moment at which it ends.
2. Correcting one treatment never clears a cow from another.
3. A correction to part of a period changes that part, and leaves the rest in force.
4. Nothing that I record later changes what was known earlier. That includes what `doubts` and
   `collections` say.
5. If the program is killed or the power fails, what it confirmed is there whole, and what it hadn't
   finished leaves no trace. That includes collections, settlements and cancellations.
6. A missing or damaged store is an error, and never an answer that a cow is clear.
7. Commands that run at the same time lose none of each other's records.
8. A store that an earlier release wrote still opens, gives the same answers and can be added to.
9. Time that I've put on hold is cleared only by a release, a reset or a retraction. `relabel` is none
   of those.
10. A record that was confirmed is never silently ignored or erased while the log still has it.
    README.md gives the two exceptions, which both take an old head: the last commit by an earlier
    release, and damage to more than one byte.
11. If my records now withhold a cow at a recorded collection, and she wasn't kept out, `doubts` lists
    it until I settle that very doubt or cancel the collection. It lists nothing else as open.
12. No treatment or correction changes which cows were kept out of a recorded collection.
13. Either all the treatments that `relabel` selects end up with the new length, or nothing changes,
    even if the program is killed.
14. A treatment that `relabel` doesn't select never changes.
15. A command that's refused records nothing.
16. Blanks and unseen characters in a name never make `relabel` miss a treatment.
17. One damaged byte never silently loses a confirmed record, even under an old head.

## Other rules
- `--known then` means the collection itself: it counts what was recorded up to and including that
  moment. Any other time of that morning can be given instead.
- With `amend`, a new time or length needs `--reset` to discard corrections, even if it's the same as
  the old one.
- `relabel` selects by each treatment's medicine and time as they stand now, after any amendments.
  An accented letter matches whether it was typed as one character or two.
- In a medicine's name, line breaks are blanks, and so are the Hangul fillers that leave a gap. Other
  control characters take no room. Nor does a zero-width space, so it doesn't part two words.
- Only `relabel` matches names that look the same. For `treat` and for a settlement, another spelling
  is another medicine.
- If an old store has a medicine with nothing visible, `relabel` can't name it until
  `amend --medicine` has mended it.
- `relabel` has no `--reset`. To discard a treatment's holds, use `amend --reset`.
- A treatment that `relabel` leaves alone, as it already has that length, keeps its releases too.
- If `relabel` would make any period end too late, that's a bad argument, and nothing is recorded. It
  doesn't repeat the warning about a treatment that's dated in the future.
- Recording times come only from the clock. Old paper records count as known from the day that
  they're typed in.
- A command that would change nothing records nothing, not even its note, and succeeds. So one whose
  outcome was lost can be run again.
- A hold is recorded, with its note, unless that treatment's earlier holds, still in force, cover all
  of it. A release outside the period records nothing.
- A dose that matches one on record is that treatment, so long as its period is just the dose's own.
  That's so even if some of the period is on hold.
- Two treatments that a correction makes identical stay two.
- A retracted treatment stays in the list and the history, and can't be corrected or restored.
- A day is 24 hours, even when the clocks change. A length may be 0h, and up to 10,000,000h.
- A date with no time of day is refused. So is a local time that the clocks skip or repeat, and any
  time or end of a period that isn't after 0001-01-01 and before 9999-12-30, in UTC.
- A treatment may be dated in the future, with a warning. A future collection can be asked about,
  but not as known at a time that hasn't come.
- Recording times only go forward. While the clock is up to 60 seconds behind the last record, or
  with `--despite-clock`, a new one is stamped just after that. Otherwise the change is refused, with
  exit 1 and a message that gives both times.
- While the clock is behind at all, every command that succeeds, apart from `init`, prints a
  warning. "Known now" still counts every record.
- Rule 4 trusts the clock in one way: if it's set back, a record that isn't refused can be stamped
  before a time that was already asked about, though never before another record.
- Tags ignore case and spaces at their ends, and are shown in capitals. 017 and 17 are different cows.
- A tag with a character that can't be seen, such as a byte-order mark, a blank Braille character or
  a no-break space inside it, is refused. If an old store has one, `withheld` and `list` still show
  her, but `--cow` can't name her until `amend --cow` has mended the tag.
- The commas of other scripts (， 、 ،) count as commas in a tag. An old store's tag with a comma is
  shown and mended like one with a character that can't be seen. A collection that has her on record
  as kept out keeps that tag, since `--in` can't name it.
- `--` doesn't let `treat` take a cow after its options. To treat a cow whose tag looks like an
  option, put a space before it, as in `' -X'`.
- `history --cow` shows every version of each treatment that was ever hers.
- Two ways of writing one moment are one collection, and naming a time or a cow twice is the same as
  naming it once.
- A time has come once the clock or the last record has passed it, for `collect` as for `--known`.
- `--out` and `--in` apply to every collection that the command names. A cow in either needn't have
  had a treatment.
- A cancelled collection has no open doubts, so settling it, or cancelling it again, records nothing
  and succeeds.
- `settle` prints only the doubts that it has just settled, so it prints no table if none was open.
- A settlement stands when its treatment gets a new time or length, from `amend` or `relabel`.
- A doubt that has gone isn't listed or counted, even if it was settled. Its settlement stays in
  `collections --history`.
- The warning about doubts counts the collections in which that command opened one. A doubt that was
  open already, or that returns settled, gives no warning. Nor does `collect`, whose rows show them.
- A damaged store is never repaired or written to, and has to be restored from a backup. If a
  backup is refused because its head was copied before its log, cut the backup's log to the size in
  the message. That discards the later records, so don't do it to the store's own log.
