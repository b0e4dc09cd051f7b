# Notes

## Rules that must always hold
1. A cow is withheld exactly when at least one of her periods covers the collection. A period covers
   its first moment, and not the moment at which it ends.
2. A correction changes only the treatment that it names, or those that `relabel` selects. So it never
   clears a cow from another.
3. A correction to part of a period changes that part, and leaves the rest in force.
4. Nothing that I record later changes what was known earlier. That includes what `doubts` and
   `collections` say.
5. If the program is killed or the power fails, what it confirmed is there whole, and what it hadn't
   finished leaves no trace. That goes for every command, so `relabel` gives the new length to all the
   treatments that it selects, or changes nothing. A command that's refused records nothing.
6. A missing or damaged store is an error, and never an answer that a cow is clear. A confirmed record
   is never silently ignored or erased while the log still has it, and one damaged byte never silently
   loses one, even under an old head. README.md gives the two exceptions, which both take an old head:
   the last commit by an older program, and damage to more than one byte.
7. Commands that run at the same time lose none of each other's records.
8. A store that an older program wrote still opens, gives the same answers and can be added to.
9. Time that I've put on hold is cleared only by a release, a reset or a retraction. `relabel` is none
   of those.
10. If my records now withhold a cow at a recorded collection, and she wasn't kept out, `doubts` lists
    it until I settle that very doubt or cancel the collection. It lists nothing else as open.
11. No treatment or correction changes which cows were kept out of a recorded collection.
12. Blanks and unseen characters in a name never make `relabel` miss a treatment.

## Other rules
**Treatments and corrections**
- A command that would change nothing records nothing, not even its note, and succeeds. So one whose
  outcome was lost can be run again. A hold is a change unless that treatment's earlier holds, still
  in force, cover all of it.
- A dose that matches one on record is that treatment, so long as its period is just the dose's own,
  even if some of it is on hold. But two treatments that a correction makes identical stay two.
- With `amend`, a new time or length needs `--reset` to discard corrections, even if it's the same as
  the old one.
- A retracted treatment stays in the list and the history.
- `relabel` selects by each treatment's medicine and time as they stand now, after any amendments. One
  that it leaves alone, as it already has that length, keeps its releases too.

**Times and the clock**
- A day is 24 hours, even when the clocks change. A length may be 0h, and up to 10,000,000h.
- A date with no time of day is a bad argument. So is a local time that the clocks skip or repeat, and
  any time or end of a period that isn't after 0001-01-01 and before 9999-12-30, in UTC. That includes
  the end of any period that `relabel` would change.
- A treatment may be dated in the future, with a warning that `relabel` doesn't repeat. A future
  collection can be asked about, but `collect` and `--known` need a time that has come, which is one
  that the clock or the last record has passed.
- Recording times come only from the clock, so old paper records count as known from the day that
  they're typed in. They only go forward: while the clock is behind the last record at all, a new one
  is stamped just after that, and every command that succeeds, apart from `init`, prints a warning. A
  change that the clock stops exits with 1, and its message gives both times. Rule 4 trusts the clock
  in one way: if it's set back, a record can be stamped before a time that was already asked about.

**Tags and medicines**
- Tags ignore case and spaces at their ends, and are shown in capitals. 017 and 17 are different cows.
  A tag is refused if it has a comma, including those of other scripts (， 、 ،), or a character that
  can't be seen, such as a byte-order mark, a blank Braille character or a no-break space inside it.
- `--` doesn't let `treat` take a cow after its options. To treat a cow whose tag looks like an
  option, put a space before it, as in `' -X'`.
- In a medicine's name, line breaks are blanks. So are the Hangul fillers that leave a gap, and the
  other blank symbols in src/spelling.stet. Other control characters take no room. Nor does a
  zero-width space, so it doesn't part two words. For `relabel`, an accented letter matches whether it
  was typed as one character or two.
- For `treat` and for a settlement, any other spelling is another medicine.

**Collections and doubts**
- Two ways of writing one moment are one collection, and naming a time or a cow twice is the same as
  naming it once.
- A cow in `--out` or `--in` needn't have had a treatment.
- A cancelled collection has no open doubts, so settling it, or cancelling it again, records nothing
  and succeeds.
- `settle` prints only the doubts that it has just settled, so it prints no table if none was open.
- A doubt that has gone isn't listed or counted, even if it was settled. Its settlement stays in
  `collections --history`.
- The warning about doubts counts the collections in which that command opened one. A doubt that was
  open already, or that returns settled, gives no warning. Nor does `collect`, whose rows show them.

**Damage**
- A damaged store is never repaired or written to, and has to be restored from a backup.
