// The commands that only read the store.
part of commands

// Whether `cutoff` is the moment that `--known` names with "now" or a time. "Now" has to count
// every record, even if the clock is behind them.
spec fn Farm.is_cutoff(self, cutoff: Moment, known: Str, herd: Herd) -> Bool {
  if known == "now" { cutoff == herd.last_recorded } else { @was_typed(known, cutoff) }
}

pub data Question {
  known: Text = "now",  // answer as known now, then (at the collection) or at a TIME
}

pub Question is cli.Cli { known as "--known WHEN" }

pub fn Farm.withheld(self, collection_text: Str, options: Question) -> Text {
  // It reports on the collection that was asked about, as known now, then or at the time given.
  claim if succeeds {
    any report.withheld(entries, collection, _, _) returned _ {
      @was_typed(collection_text, collection)
        and any Farm.open(_, _) returned (herd, cutoff) {
          entries == herd.withheld(collection, cutoff)
            and if options.known == "then" {
              cutoff == collection
            } else {
              @is_cutoff(cutoff, options.known, herd)
            }
        }
    }
  }

  collection = @read_time("the collection", collection_text)
  known = if options.known == "then" { some(collection) } else { @read_known(options.known) }
  (herd, cutoff) = @open(known)
  report.withheld(herd.withheld(collection, cutoff), collection, known, @local)
}

pub data Filter {
  cow: Text?,           // only this cow's treatments
  known: Text = "now",  // answer as known now or at a TIME
}

pub Filter is cli.Cli {
  cow as "--cow COW"
  known as "--known WHEN"
}

pub fn Farm.list(self, options: Filter) -> Text {
  // It reports on the cow that was asked about, as known now or at the time given.
  claim if succeeds {
    any report.treatments(entries, _) returned _ {
      any Farm.open(_, _) returned (herd, cutoff) {
        @is_cutoff(cutoff, options.known, herd) and any cow: Cow? {
          was_chosen(options.cow, cow) and entries == herd.list(cow, cutoff)
        }
      }
    }
  }

  cow = read_chosen_cow(options.cow)
  (herd, cutoff) = @open(@read_known(options.known))
  entries = herd.list(cow, cutoff)
  "{entries.size.with_noun("treatment", "treatments")}.\n" + report.treatments(entries, @local)
}

pub fn Farm.history(self, options: Filter) -> Text {
  // It reports on the cow that was asked about, as known now or at the time given.
  claim if succeeds {
    any report.history(versions, _) returned _ {
      any Farm.open(_, _) returned (herd, cutoff) {
        @is_cutoff(cutoff, options.known, herd) and any cow: Cow? {
          was_chosen(options.cow, cow) and versions == herd.history(cow, cutoff)
        }
      }
    }
  }

  cow = read_chosen_cow(options.cow)
  (herd, cutoff) = @open(@read_known(options.known))
  report.history(herd.history(cow, cutoff), @local)
}

pub data Doubts {
  all: Bool,            // list the settled ones too
  known: Text = "now",  // answer as known now or at a TIME
}

pub Doubts is cli.Cli { known as "--known WHEN" }

pub fn Farm.doubts(self, options: Doubts) -> Text {
  // It reports every open doubt, and the settled ones only if asked, as known now or at the time
  // given.
  claim if succeeds {
    any report.in_doubt(shown, _, _) returned _ {
      any Farm.open(_, _) returned (herd, cutoff) {
        @is_cutoff(cutoff, options.known, herd)
          and shown == herd.doubts(cutoff).filter(found => options.all or not found.is_settled)
      }
    }
  }

  known = @read_known(options.known)
  (herd, cutoff) = @open(known)
  var doubts = herd.doubts(cutoff)
  doubts.retain(found => options.all or not found.is_settled)
  report.in_doubt(doubts, known, @local)
}

pub data Listing {
  history: Bool,        // list all that collect, settle and cancel recorded, oldest first
  known: Text = "now",  // answer as known now or at a TIME
}

pub Listing is cli.Cli { known as "--known WHEN" }

pub fn Farm.collections(self, options: Listing) -> Text {
  // It reports the collections and their doubts, or their history, as known now or at the time
  // given.
  claim if succeeds {
    any Farm.open(_, _) returned (herd, cutoff) {
      @is_cutoff(cutoff, options.known, herd)
        and if options.history {
          any report.collection_history(records, _) returned _ {
            records == herd.known_events(cutoff)
          }
        } else {
          any report.collections(shown, doubts, _) returned _ {
            identical(shown, herd.collections(cutoff)) and doubts == herd.doubts(cutoff)
          }
        }
    }
  }

  (herd, cutoff) = @open(@read_known(options.known))
  if options.history {
    return report.collection_history(herd.known_events(cutoff), @local)
  }

  collections = herd.collections(cutoff)
  "{collections.size.with_noun("collection", "collections")}.\n"
    + report.collections(collections, herd.doubts_in(collections, cutoff), @local)
}
