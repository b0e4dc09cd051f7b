import sim
import unicode

// Whether a relabel of the typed name changes a treatment that was recorded with the other.
fn is_relabeled_by(recorded: Str, typed: Str) -> Bool {
  dose = Dose { cow: "17", medicine: recorded, given: Moment.epoch(), hours: 48 }
  Selection { medicine: spelling.key(typed), start: none }.has(Treatment.new(dose))
}

// The letters that a reader sees. Each has several ways to be typed.
table Letter | spellings: List<Text> {
  e          | ["e", "E"]
  acute      | ["é", "É", "e\u{301}", "E\u{301}"]
  hyphen     | ["-"]
}

const blanks: List<Text> = [" ", "\t", "\n", "\u{a0}", "\u{2003}", "\u{3000}", "\u{2800}"]
const unseen: List<Text> = ["\u{feff}", "\u{200e}", "\u{200b}", "\u{ad}", "\u{fe0f}", "\u{7f}"]

type Word = List<Letter> where 1 <= it.size <= 2
type Name = List<Word> where 1 <= it.size <= 3

fn one_of(texts: [Text]) -> Text { texts[Sim.below(texts.size)] }

fn a_few_of(texts: [Text]) -> Text { List.filled_by(Sim.below(3), _ => one_of(texts)).join("") }

// Draws one of the texts that look like the name.
fn pasted(name: Name) -> Text {
  var text = a_few_of(blanks + unseen)
  for index, word in name {
    if index > 0 { text += one_of(blanks) + a_few_of(blanks + unseen) }
    for letter in word {
      for char in one_of(letter.spellings).chars { text += "{char}{a_few_of(unseen)}" }
    }
  }

  text + a_few_of(blanks + unseen)
}

test "a relabel selects a treatment just when the names read the same" (name: Name, other: Name) {
  expect is_relabeled_by(pasted(name), pasted(name))
  expect is_relabeled_by(pasted(name), pasted(other)) == (name == other)
}

// These are drawn as a gap, though Unicode doesn't call them spaces.
const gaps: Str = "\u{115f}\u{2800}\u{3164}\u{ffa0}\u{13441}\u{13442}\u{1d159}"

test "every character in a name is a space, is ignored or is seen" {
  set_time_limit(120s)
  for code in 0..=0x10_ffff {
    char = Char.of(u32(code)) else continue
    category = unicode.category(char)
    if category is :unassigned | :private_use and not unicode.is_default_ignorable(char) {
      continue
    }

    is_blank = char.is_space() or gaps.contains("{char}")
    is_ignored =
      not is_blank and (unicode.is_default_ignorable(char) or category is :control | :format)
    expect is_relabeled_by("Pen{char}Strep", "Pen Strep") == is_blank
    expect is_relabeled_by("PenStrep", "Pen{char}Strep") == is_ignored
    expect is_relabeled_by("{char}Pen {char}Strep{char}", "Pen Strep") == (is_blank or is_ignored)
  }
}
