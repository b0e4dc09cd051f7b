# Reviews

## 2027-01-06, of 9891d51
It found two bugs. Everything below was seen on the built program.

**Tried, with nothing wrong:**
- 9,000 random commands of every kind against a model of my own, with the warnings, and each earlier
  answer asked again with `--known`.
- Odd times, lengths, zones, folder names and arguments.
- Either file cut short or changed at each byte, links, a store inside another, a store replaced
  while a command waited, and output that was closed, full or added to the store's own log.
- 180 commands at once, and relabels that were killed or couldn't write all of their commit.
- Stores that a build of the first release wrote.
- 200,000 treatments, each in its own commit, with two collections a day for 20 years. A first
  `relabel` took 0.6 to 1.5 s, and an eighth took 1.8 s.

### Bug 1: `relabel` silently misses a name that has a character that can't be seen
Such a name can be pasted from a web page, or come from the first line of a spreadsheet's export.
```sh
herd farm init
t() { herd farm treat $1 --medicine "$2" --given 2027-01-02T08:00Z --withhold 2d; }
t 17 'Pen Strep'
t 42 $'Pen\u00a0Strep'   # a no-break space
t 9 $'\ufeffPen Strep'   # a byte-order mark
t 5 $'Pen Strep\u200e'   # a left-to-right mark
herd farm collect 2027-01-05T06:00Z
herd farm relabel --medicine 'Pen Strep' --withhold 4d
herd farm withheld 2027-01-05T06:00Z
```
**Right:** all four cows are withheld and in doubt, or the odd names are refused or warned of, as
tags with those characters are. No written rule covers these names, but the ticket is there so that
no treatment of the medicine is missed, and the farmer can't tell them apart. `list` shows all four
as `Pen Strep`, and for cow 5 it prints the very same bytes as for cow 17.

**Seen:** every command succeeds, with no word about the names. Only 17 gets 96h. `withheld` says
"1 cow withheld", and `doubts` lists only 17, so the milk of 42, 9 and 5 is called clear two days early.

### Bug 2: an old head with a damaged log is accepted, and confirmed treatments are erased
It takes two faults, each of which is refused when it's alone.
```sh
herd farm init
t() { herd farm treat $1 --medicine pen --given 2027-01-02T08:00Z --withhold 4d; }
t 1; cp farm/herd.head old.head; t 2; t 3; t 4
cp old.head farm/herd.head
printf X | dd of=farm/herd.log bs=1 seek=128 conv=notrunc   # one byte of cow 2's record
herd farm withheld 2027-01-03T06:00Z
t 5
```
**Right:** exit 3 from both, and the log is left alone. By rule 6 in NOTES.md, a damaged store never
says that a cow is clear. By rule 10, a confirmed record isn't ignored or erased while the log has it,
and the log still has the records and seals of cows 3 and 4, untouched.

**Seen:** exit 0 and "1 cow withheld", with no warning. Then `t 5` is recorded as treatment 2, and the
log goes from 432 bytes to 216, so the treatments of cows 2, 3 and 4 are gone for good. A whole,
confirmed commit is also ignored if the head is from just before it and the log loses its last byte.

### For the owner to decide
These follow README.md or NOTES.md, or break no rule, but could hurt. The likeliest are first.
1. **A stray word in `treat` becomes a cow.** `treat 7 … --withhold 4d 12h` gives cow 7 just 96h,
   and also treats a cow `12H`. `--given 2027-01-02T08:00 pm` records 08:00 and a cow `PM`.
   `treat 17,42` treats one cow, `17,42`, and leaves 17 and 42 clear. Only the printed table shows it.
2. **`relabel` misses near spellings,** such as `Pen  Strep` with two spaces, or `PENİSİLİN` for
   `penisilin`. It doesn't say which other names are on record.
3. **`relabel` can clear part of a hold from the first release.** With 4d from Jan 2 and a hold from
   Jan 3 to Jan 7, relabeling to 1d clears Jan 3 to Jan 6 with no warning. `amend --withhold 1d`
   refuses the same treatment.
4. **`relabel` undoes some releases and keeps others.** Two cows were released from Jan 3, one with 2d
   and one with 4d. After a relabel to 4d both show 96h, but on Jan 5 only the first is withheld.
5. **A settlement outlasts a much longer label.** A doubt was settled as "only 2h early". After a
   relabel from 4d to 30d it's still settled, with no warning. You've chosen this already. Yet
   changing just the case of the medicine, with `amend`, opens it again.
6. **After `amend --cow`, the first cow is clear,** even if her dose had been entered a second time.
7. **A collection is one moment.** A cow whose period ended two hours before it isn't in doubt.
8. **One record stamped a year ahead** makes every change need `--despite-clock` for that year.
   `--known then` misses those changes, so `collect` doesn't count their cows as kept out. It also
   accepts collections that haven't happened yet.
9. **The last commit by an earlier release** vanishes with no warning if the head before it is restored.
10. **Millions of doubts need gigabytes.** After relabeling those 200,000 treatments to 30d, `doubts`
    took 11 s and 5 GB. After `96d` in place of `96h`, `collections` took 4 GB, and I stopped `doubts`
    at 10 GB. Relabeling back still took a second.

## 2027-01-06, of bb8b27e
A second look at the same code, so bugs 1 and 2 stand. It found one more, which is minor. Everything
below was seen on the built program.

**Tried, with nothing wrong:**
- 60 stores, each begun by one of four earlier releases and upgraded one at a time, with 3,270 random
  changes. All 9,360 earlier answers were the same after the upgrades.
- 9,244 local times at the edges of clock changes, in 599 zones from 1968 to 2100, against Python.
- 9,300 tags with cased, accented or combining characters, each typed again as printed, in other
  cases and decomposed. Medicines and notes with control characters and bytes that aren't UTF-8.
- Options with their value left out, other ISO 8601 forms, and odd treatment numbers.
- 1,500 treatments sent SIGINT, SIGTERM or SIGHUP, too few open files, and standard error closed or full.
- Relabeling 200,000 treatments in Berlin time, with names in six scripts (0.6 to 1.7 s), and with
  800,000 settlements on record (0.9 s). One period split 1,000 times.

### Bug 3: a tag with a blank Braille character is filed as another cow
U+2800 is drawn as a space. It's rare, and would have to be pasted.
```sh
herd farm init
herd farm treat $'42\u2800' --medicine pen --given 2027-01-02T08:00Z --withhold 4d
herd farm list --cow 42
```
**Right:** `treat` exits with 2. By NOTES.md, a tag with a character that can't be seen is refused.

**Seen:** it's recorded, and the table shows what looks like cow 42. `list --cow 42` says
"0 treatments", and `history --cow 42` says "0 records". `withheld` does still show her.

### For the owner to decide
These follow README.md or NOTES.md, or break no rule, but could hurt. The likeliest are first.

11. **README.md's backup command only works once.** Run again, `flock -s farm cp -r farm backup` puts
    the new copy in backup/farm, and leaves the first in backup. Treat cow 1, back up, treat 2 and 3,
    back up, and restore backup's two files: `withheld` says "1 cow withheld", with exit 0.
12. **A tag typed in place of a treatment's number corrects another cow.** After `treat 2 1`,
    `retract 1` clears cow 2, and can't be undone. Only the printed row shows it.
13. **Last year's date gets no warning,** though a future one does. On 2027-01-06, a dose entered as
    `--given 2026-01-05T08:00Z` leaves her clear today. It would warn only if it put a collection of
    last January in doubt.
14. **A mistyped `--in` is called done.** With 17 and 42 kept out, `collect TIME --in 17,42` says
    "the store already says so". Both stay out, so their milk is never in doubt.
    `--in 017` gets the same answer.
15. **`collect A --out 17 B --out 42` keeps both cows out of both,** which hid two doubts.
16. **`settle` also settles a doubt that you haven't seen,** if a treatment was entered since you ran
    `doubts`. It prints it, but "tested clear for pen" then covers another medicine for good: not even
    `cancel` and `collect` reopen it.
17. **No command shows which time is on hold** inside the dose's own period. `history` says `held`,
    with the same period as before. So you can't see what `--reset` would discard, or what `relabel`
    would keep.
18. **A backup made with hard links** (`cp -al`) is refused after the next treatment, with the message
    about an old head. Cutting its log, as NOTES.md advises for that message, cuts the store's own
    log too, and that treatment is gone.
19. **Questions that overlap keep a treatment waiting.** On 200,000 treatments, with `withheld` running
    in three or four loops, `treat` waited 1 to 11 s. With six it waited 68 s, until they stopped.
20. **A long note on a large `relabel` costs memory for good.** With 200,000 treatments and a 5 KB
    note, later commands took 1.1 GB in place of 160 MB. With 20 KB they took 4 GB.
21. **One collection with the whole herd out widens every row of `collections`.** With 10,000 cows
    out of one, 20 years of rows came to 430 MB, nearly all of it spaces.
