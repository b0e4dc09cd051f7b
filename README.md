# herd

After a cow is given medicine, her milk has to be kept out of the tank for a withholding period.
`herd` records those treatments and periods, and tells you which cows were withheld from a milk
collection. It also keeps when each thing was recorded, so a correction never erases what was known
earlier.

## An example
Build the program with `stet build -o tmp/herd`, and put the folder tmp on your PATH. The answers
below are from a machine on UTC. Yours will have your own time zone and recording times.

Create a store in the folder `demo`, and record that cow 17 had penicillin, with a period of four days.
```sh
herd demo init
herd demo treat 17 --medicine penicillin --given 2027-01-02T08:00 --withhold 4d
```
```text
Created an empty store.
Recorded at 2027-01-06T09:00:05.118204+00:00.
TREATMENT  COW  MEDICINE    GIVEN                   LENGTH  WITHHELD
1          17   penicillin  2027-01-02T08:00+00:00  96h     2027-01-02T08:00+00:00 to 2027-01-06T08:00+00:00
```

Her period should have ended after two days. Note the time, and then correct treatment 1.
```sh
before=$(date +%FT%T.%6N%:z)
herd demo release 1 --from 2027-01-04T08:00 --note "the vet says two days"
```
```text
Recorded at 2027-01-06T09:01:30.527731+00:00.
TREATMENT  COW  MEDICINE    GIVEN                   LENGTH  WITHHELD
1          17   penicillin  2027-01-02T08:00+00:00  96h     2027-01-02T08:00+00:00 to 2027-01-04T08:00+00:00
```

Ask who was withheld on the morning of January 5, as known before the correction and as known now.
```sh
herd demo withheld 2027-01-05T06:00 --known "$before"
herd demo withheld 2027-01-05T06:00
```
```text
1 cow withheld at 2027-01-05T06:00+00:00, as known at 2027-01-06T09:01:12.904316+00:00.
TREATMENT  COW  MEDICINE    GIVEN                   LENGTH  WITHHELD
1          17   penicillin  2027-01-02T08:00+00:00  96h     2027-01-02T08:00+00:00 to 2027-01-06T08:00+00:00
0 cows withheld at 2027-01-05T06:00+00:00, as known now.
```

## Everyday use
A cow is withheld whenever any of her periods covers the collection. **On a boundary,** a collection
at the very start of a period is withheld, and one at its very end isn't. A record counts as known
from the very moment that it's recorded. `--known then` asks what was known at the collection itself,
and you can give any other time of that morning instead.

The first argument is always the store's folder, which is `farm` from here on. One of these commands
follows it.

| Command | What it does |
|-|-|
| `init` | Creates an empty store. |
| `treat COW... --medicine NAME --given TIME --withhold LENGTH` | Records a numbered treatment for each cow, all in one commit. |
| `release N --from TIME [--until TIME]` | Takes that part, or all the rest, out of treatment N's period. |
| `hold N --from TIME --until TIME` | Puts that time on hold, and adds it to the period if it isn't there already. |
| `amend N [--cow] [--medicine] [--given] [--withhold] [--reset]` | Replaces those facts. A new time or length restates the period, which needs `--reset` if a release or a hold is in force. `--reset` alone discards them too. |
| `retract N` | Records that it never happened. |
| `relabel --medicine NAME --withhold LENGTH [--from TIME]` | Gives that length to all of the medicine's treatments that aren't retracted, or to those given at or after that time. |
| `withheld TIME [--known now\|then\|TIME]` | Lists the cows withheld from that collection, with a row for each treatment that's the reason. |
| `list [--cow COW] [--known TIME]` | Lists the treatments. |
| `history [--cow COW] [--known TIME]` | Lists every version of them, with when it was recorded. |
| `collect TIME... [--out COW]... [--in COW]...` | Records those collections, and the cows kept out of each. |
| `settle TIME... --note TEXT` | Records that their open doubts are dealt with, and prints those doubts. |
| `cancel TIME...` | Records that they never happened. |
| `doubts [--all] [--known TIME]` | Lists the open doubts, and with `--all` the settled ones too. |
| `collections [--history] [--known TIME]` | Lists the collections, with counts of their doubts. `--history` lists all that those three commands recorded instead. |

Every command that records something is one commit, and takes `--note` and `--despite-clock`. A TIME
is local unless it ends with `Z` or an offset, and a LENGTH is written as `96h`, `4d` or `4d12h`.

**`treat`'s cows come before its options,** with spaces between them. Any later word that's neither an
option nor its value is refused, so write `4d12h` and `'Pen Strep'`. A tag may have spaces inside it,
as in `'UK 9'`, but no command takes one with a comma.

The exit code is 1 for a change that's refused, as when `settle` or `cancel` names a time that was
never collected, or `relabel` selects nothing. It's 2 for a bad argument, and 3 if the store is
missing or damaged, or a read or a write fails.

## Correcting treatments
**Time on hold** stays withheld until a release takes it out, `amend --reset` discards it or the
treatment is retracted.

**After `amend --cow`,** enter the first cow's dose again if she had one too. A dose that matches one
on record is that treatment, so hers was never recorded apart from the one that has moved.

**`relabel` mends a misread label.** It prints every treatment that it selects. One that already has
the length is left alone. Each of the others is `amended` in the history, and then withholds for all
of the new length, **even a part that had been released.** Its time on hold stays withheld too, so its
period may run past the new length. Treatments that are entered later have whatever length they're
given.

It matches the whole name, ignoring case and characters that take no room, such as a byte-order mark.
Any run of blanks, such as tabs and no-break spaces, counts as one space, or as none at either end.
Each treatment keeps its own spelling. **Other spellings are other medicines:** `Pen Strep` doesn't
match `Pen-Strep`, `PenStrep`, `Pén Strep`, or a name with a look-alike letter from another alphabet.
So look in `list` for those, and relabel each. No command takes a `--medicine` with nothing visible.

## Collections and doubts
If you record each collection, `herd` tells you when treated milk may have gone into one.
```sh
herd farm collect 2027-01-03T06:00 2027-01-04T06:00 --out 17
herd farm treat 9 --medicine penicillin --given 2027-01-02T08:00 --withhold 4d  # entered late, so it warns
herd farm doubts
herd farm settle 2027-01-03T06:00 --note "rang the dairy, tank tested clear"
```

**A collection is one moment,** so a tank that's filled over several milkings needs each of them
recorded. A cow whose period ended between her milking and the tanker's visit isn't in doubt at the
visit.

**The cows kept out** are those withheld from it as known then, plus each `--out`, less each `--in`
(milked in by mistake). Later treatments and corrections never change them. Entering the collection
again adds or removes just the cows named. If it was cancelled, that first brings it back as it was,
with its settlements.

**A doubt** is a treatment that withholds at a recorded collection, when its cow wasn't kept out.
Doubts come and go as treatments and collections are corrected. A treatment or correction that opens
any warns on standard error. Running it again doesn't repeat the warning, so run `doubts` after one
that was interrupted.

**A settlement** is of just that collection, treatment, cow and medicine, even if the doubt goes and
returns. So a new treatment, cow or medicine is open, and a new time or length isn't.

**In `collections --history`,** each row is what one command did to one collection. Its ACTION is
`collected`, `corrected`, `restored`, `settled` or `cancelled`, and its CHANGE names the cows that
were kept out or milked in, or the doubts that were settled.

## Limits that can hurt
- **Only the printed table shows some slips, so read it.** A tag typed in place of a treatment's number
  can correct another cow, and a retraction can't be undone. Last year's date leaves her clear today,
  and isn't warned of as a future one is. A mistyped `--in`, such as 017 for 17, succeeds and leaves
  her on record as kept out, so her milk is never in doubt.
- **`--out` and `--in` apply to every collection named.** `collect A --out 17 B --out 42` keeps both
  cows out of both, so enter those collections one at a time.
- **`settle` covers doubts that you haven't yet seen,** if a treatment was entered since you ran
  `doubts`. It prints them, but nothing undoes a settlement.
- **No command shows which time is on hold inside a dose's own period.** So you can't see what
  `--reset` would discard, or what `relabel` would keep, unless you put the times in the hold's note.
- **A very large store can be slow or hungry for memory.** These were seen with 200,000 treatments and
  20 years of collections:
  - Millions of doubts need gigabytes. After a relabel to 30d, `doubts` took 11 s and 5 GB, and after
    one to 96d it passed 10 GB. Relabeling back still took a second.
  - Questions that overlap keep a change waiting. With `withheld` running in three or four loops,
    `treat` waited up to 11 s, and with six it waited until they stopped.
  - A long note on a large `relabel` costs memory for good. With a 5 KB note, later commands took
    1.1 GB in place of 160 MB.
  - One collection with the whole herd out widens every row of `collections`. With 10,000 cows out,
    it printed 430 MB.

## A clock that's behind
**While the clock is more than 60 seconds behind the last record,** a command that would record
something is refused. With `--despite-clock` it's recorded anyway, with a warning, and stamped just
after the last record. That can change what `--known` says of any time since then. There are two
limits:
- A clock that's set back, but not behind the last record, goes unnoticed.
- Records that are forced after one stamped in the future count as known only from then.

## Backups
Run these from the folder that holds `farm`. The first saves the store as `backup.tar`, and is safe to
repeat, even while other commands are running. It only replaces the last backup once the new one is
whole and on the disk, and it fails if the store is missing or damaged. Then copy `backup.tar` to
another disk, under a new name.
```sh
# Back up
herd farm list > /dev/null && flock farm/ sh -ec '
  tar -cf backup.new -C farm .
  sync backup.new
  mv backup.new backup.tar
  sync .
'
```

**Restoring discards all that was recorded since the backup,** so first copy `farm` somewhere if you
may want it. If a restore is interrupted, run it again.
```sh
# Restore
tar -tf backup.tar > /dev/null && mkdir -p farm && flock farm/ sh -ec '
  rm -f farm/herd.head farm/herd.log
  tar -xf backup.tar -C farm
  sync farm/* farm
'
```

If you copy a store in some other way, keep its two files together. A copy that was made without the
lock may be refused. If that's because its head was copied before its log, cut the backup's log to the
size in the message. That discards the later records, so don't do it to the store's own log.
**Never cut the log of a backup made with hard links,** as by `cp -al`. It's the same file as the
store's log, so you would cut that too.

## The files
`herd.log` has a checksummed record for each commit, and `herd.head` says where the committed part
ends. A commit is added to the log and synced, and takes effect when a rename replaces the head.
src/layout.stet describes the bytes.

Before a change is confirmed, a *seal* is committed after it, which is an empty record. That's how a
head from before a confirmed change is told from a command that was killed.
**A store with such a head is refused as damaged** (exit 3), and no command writes to it. That's so
even if any one byte of the log has changed too, or it has lost its last byte. **Heavier damage under
an old head may look just like a kill or a power cut,** as when two bytes are lost or a block is
zeroed. The commits after that head are then ignored, and the next change erases them. So never
restore a head without its log.

A commit whose command was stopped before its seal was never confirmed. With the head from just before
it, it's ignored and then cut off. The next change that succeeds seals it, even if it records nothing.

There's no index on disk. Each command checks the whole log, and indexes its versions by treatment in
memory. With 200,000 treatments (a 13 MB log), `withheld` or a correction takes about 0.1 s and 85 MB.
With 20 years of daily collections too, each command takes under a second and 300 MB. If nearly every
treatment is in doubt, listing or settling all 800,000 doubts takes up to 1.5 s and 500 MB.
Relabeling all 200,000 takes 0.5 to 1 s and 180 to 400 MB, however many doubts it opens. It adds as
many versions to the log, so later commands have more to read.

## Older stores
A store that an older program wrote still opens, gives the same answers and can be added to. If yours
has only been used with today's `herd`, you can skip this section.

**Older programs saved only the part of a hold that lay outside the dose's own period.** That part is
still protected, but a shorter length can clear the rest with no warning, and the proofs don't cover
it. To protect all of such a hold, enter it again.

Older programs wrote no seals, so **the last commit that one of them made isn't protected.** With the
head from just before it, it looks unfinished, and is ignored and then cut off. The next change that
succeeds protects it, even if it records nothing.

**You may not be able to go back to an older program.** After that change, programs from before seals
can't open the store. Once it has a collection, nor can any program from before collections, and the
same goes for a `relabel`.

**An older store may have a tag that's now refused,** or a medicine with nothing visible. `withheld`
and `list` still show the treatment, but `--cow` or `relabel` can't name it until `amend --cow` or
`amend --medicine` has mended it. A collection that has such a tag on record as kept out keeps it,
since `--in` can't name it.

If you used to back up with `cp -r farm backup`, that folder has only the first backup at its top, and
the latest in `backup/farm`.

## What's proved
`stet prove` proves the rules below for any records and times. They say nothing of a run that panics,
is killed or runs out of memory.

They cover the rows that a question *finds*, and the change that a command *plans* to record. Reading
what you typed, saving every change that was planned and printing the answer are only tested. So is
the lock that keeps two commands apart. Where a rule says when a change is refused, that's apart from
bad arguments, the clock and trouble with the store.

**Questions**
- A cow is found to be withheld exactly when one of her periods, as it was then known, covers the
  collection.
- `list` finds just the treatments that were known, each in its newest version at that time.
  `history` finds just the versions that had been recorded, oldest first. Neither repeats a row. With
  `--cow`, `list` finds those that were hers then, and `history` those that had ever been hers.
- `--known now` counts every record, `then` those up to the collection itself, and a time those up to
  that time.
- A commit changes no row of `withheld`, `list` or `history` as known before its recording time. That
  time is the clock's, or just after the last commit's if the clock is behind. So if the clock is
  set back, an answer that was already given can change.
- Unless it's forced, no commit is made while the clock is more than 60 seconds behind the last one.
  The clock stops no other commit.

**Treatments and corrections**
- `treat` plans a treatment, with its whole period, for each dose that isn't already on record in
  full. It plans nothing else, and no dose twice.
- A release or a hold changes just the part that it names, and leaves the rest in force.
- An amendment replaces just the facts that it gives. A new cow or medicine keeps the period. A new
  time or length, or `--reset`, gives just the period of the amended dose.
- A hold puts all of its time on hold, even where the dose covers it. The treatment withholds that
  time until a release of it, a reset or a retraction. A new cow takes the hold with the treatment.
- Without `--reset`, `amend` refuses a new time or length exactly when some time is on hold, or the
  period has been corrected to differ from the dose's own. So it never undoes a release or a hold.
- `release`, `hold`, `amend` and `retract` are otherwise refused only if the treatment doesn't exist
  or was retracted. Retracting it again is allowed.
- A retracted treatment withholds nothing and keeps its facts, and no correction restores it.
- Correcting one treatment changes no other, and never clears a cow that another withholds.
- `relabel` selects the treatments with that name, apart from any retracted or given before `--from`.
  It's refused exactly when there are none. Which spellings count as one name is only tested, with
  every blank and unseen character.
- It plans to amend each of those that has another length, and nothing else. The amendments are one
  change, and are all known from the same moment.
- A relabeled treatment keeps its other facts and its holds. It withholds for its new length and its
  time on hold, and at no other time. A longer length clears no milk.
- No command records any change but those, and the ones to collections below.

**Collections and doubts**
- `doubts` finds a treatment at a collection exactly when, as known at the time asked about, it
  withholds then, the collection is recorded and not cancelled, and its cow wasn't kept out. The doubt
  is open unless that collection, treatment, cow and medicine had been settled. Only `--all` shows
  one that's settled.
- So at a collection that's recorded and not cancelled, each row of `withheld` is of a cow that's on
  record as kept out, or is in `doubts --all`.
- `collect` plans to keep out the cows withheld as known then, or those already on record if it's
  entered again, plus each `--out` and less each `--in`. It plans to bring back a cancelled one.
- `settle` plans to settle all the open doubts of the collections named, and no others. `cancel` plans
  to cancel just those named that aren't cancelled yet. Either is refused exactly when a time was
  never collected.
- Only `collect` changes the cows kept out, and nothing undoes a settlement. None of the three
  commands changes a treatment.
- A commit changes none of the doubts, the collections or their history as known before its recording
  time, with the same limit as above if the clock is set back.

**The files**
- The bytes that a commit writes read back as the earlier commits and then that one, unless the bytes
  after them have a second record, whole but for at most one byte, with a checksum that fits. The
  records in memory are just the versions, and the changes to collections, that those commits record.
- No change succeeds unless the log ends with a seal.
- If the head is old and the log is undamaged, reading the log finds every sealed commit, or fails.
  With a head from before a sealed commit, it fails even if any one byte of the log has changed, or
  the last is lost. That each command reads the file to its end is only tested.
- There's no answer and no commit unless the head is sound, and the log has all that the head commits
  with the right checksums. `init` only writes where it found neither file.
- A commit cuts off only bytes that the head doesn't count, and saves the head only after it has
  added to the log and synced it.

## What's only tested
Tests check each of these on many cases, but nothing proves them.
- The disk keeps what was written, so that commits survive whole or leave no trace. A simulation
  tries kills, power cuts and disk errors at the file operations of each command that writes, and a
  script kills the real program. Both check the history and earlier answers as well as today's list.
  Another script does the same to `collect` and `settle`, and checks their history and the doubts. A
  third kills `relabel`, and checks that each one changed all of its treatments or none.
- What a kill or a power cut leaves isn't taken for a second record, and so still opens. That rests
  on checksums, so it could be refused by a very rare coincidence.
- An old head is still refused after those faults, and the store is then left as it is.
- Commands that run at once lose nothing, and an answer about the past stands while a commit is on its
  way. The proofs don't cover the lock, or a clock that's set back.
- Only `--despite-clock` forces a commit. The clock stops no question, and no command that records
  nothing.
- Damage to the head, or to the part of the log that it commits, changes a checksum, and every command
  then exits with 3. The checksums are checked on every run.
- Scripts run the first example, and the commands to back up and restore, as they're printed above.
  Backing up and restoring are stopped at each step, but the power isn't cut.
- Older stores stay readable. The tests open those in src/first_release, src/sealed_release and
  src/relabel_release, which must never be written afresh.
- A hold records nothing when earlier holds cover all of it, and nor does a release outside the
  period.
- Arguments, times and tags are read rightly, and become the right dose, correction or selection. A
  period that ends too late is refused, every change that was planned is committed, and the answer is
  printed rightly, including the word in the history's ACTION column. A model of the spec, in
  src/model.tests, checks `withheld`, `list` and `history` from end to end, after every kind of change
  and as known at each step.
- The warning about doubts is right, as are the order and the counts in `doubts` and `collections`,
  and the rows that `collect`, `settle` and `cancel` print. No doubt is listed twice. `collect` refuses
  a time that hasn't come, and records nothing if nothing would change. A second model, in
  src/doubt_model.tests, checks these from end to end. The wording of `collections --history` has a
  test of its own.
