# herd

A store for a dairy's treatment records. It knows when each cow's milk had to be kept out of the
tank, and also when that was recorded, so a correction never erases what was known earlier.

Build it with `stet build -o tmp/herd`, and put tmp/herd on your PATH. The first argument is always
the store's folder.

```sh
herd farm init
herd farm treat 17 42 --medicine penicillin --given 2027-01-02T08:00 --withhold 4d  # treatments 1, 2
herd farm treat 17 --medicine meloxicam --given 2027-01-03T08:00 --withhold 120h    # treatment 3
before=$(date +%FT%T.%6N%:z)

# Take a day out of the middle of treatment 2's period, and end treatment 1's early.
herd farm release 2 --from 2027-01-04T00:00 --until 2027-01-05T00:00
herd farm release 1 --from 2027-01-04T00:00 --note "the label says 40 hours"

herd farm withheld 2027-01-04T06:00                    # 17, who is still under treatment 3
herd farm withheld 2027-01-04T06:00 --known "$before"  # 17 and 42, as known before the corrections
herd farm withheld 2027-01-04T06:00 --known then       # nobody: none of it was recorded that morning
herd farm history --cow 17
```

| Command | What it does |
|-|-|
| `init` | Creates an empty store. |
| `treat COW... --medicine NAME --given TIME --withhold LENGTH` | Records a numbered treatment for each cow, all in one commit. |
| `release N --from TIME [--until TIME]` | Takes that part, or all the rest, out of treatment N's period. |
| `hold N --from TIME --until TIME` | Adds that time to its period. |
| `amend N [--cow] [--medicine] [--given] [--withhold] [--reset]` | Replaces those facts. A new time or length restates the period, which needs `--reset` if that would discard a release or a hold. |
| `retract N` | Records that it never happened. |
| `withheld TIME [--known now\|then\|TIME]` | Lists the cows withheld from that collection, with a row for each treatment that's the reason. |
| `list [--cow COW] [--known TIME]` | Lists the treatments. |
| `history [--cow COW] [--known TIME]` | Lists every version of them, with when it was recorded. |

Treatments and corrections take a `--note`. A TIME is local unless it ends with `Z` or an offset, and
a LENGTH is written as `96h`, `4d` or `4d12h`.

**On a boundary,** a collection at the very start of a period is withheld, and one at its very end
isn't. A record counts as known from the very moment that it's recorded.

The exit code is 1 for a correction that's refused, 2 for a bad argument, and 3 if the store is
missing or damaged, or a read or a write fails.

## The files
`herd.log` has a checksummed record for each commit, and `herd.head` says where the committed part
ends. A commit is added to the log and synced, and takes effect when a rename replaces the head. To
back up a store, copy the head and then the log. src/layout.stet describes the bytes.

There's no index on disk. Each command checks the whole log, and indexes its versions by treatment in
memory. With 200,000 treatments (a 12 MB log), `withheld` or a correction takes about 0.1 s and 80 MB.

## What's proved
These hold for any records and times, once the log has been read into memory:
- A cow is found to be withheld exactly when one of her periods, as it was then known, covers the
  collection.
- A release or a hold changes just the part that it names, and leaves the rest in force.
- Correcting one treatment changes no other, and never clears a cow that another withholds.
- A commit changes nothing that was known before its recording time, and can't be filed before an
  earlier commit.
- A dose that's entered gets its whole period, unless it's already on record in full.

It's also proved that a commit saves the head only after it has added to the log and synced it.

## What's only tested
- That commits survive whole or leave no trace. A simulation tries kills, power cuts and disk errors
  at the file operations of each command that writes, and a script kills the real program.
- That commands which run at once lose nothing, and that an answer about the past stands.
- That a damaged or missing store is refused. The checksums are checked on every run.
- The period that a new time or length gives, reading and writing the log, reading arguments and
  times, and printing. A model of the spec checks the `withheld` command's answers from end to end.
