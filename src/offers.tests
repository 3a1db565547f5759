import random
import ./build { email, sequence }
import ./draw { pick }

const hidden: List<Text> = [
  "",
  "",
  "",
  "\u{AD}",
  "\u{200B}",
  "\u{200C}",
  "\u{200D}",
  "\u{2060}",
  "\u{FEFF}",
]

const spaces: List<Text> = [
  " ",
  "\t",
  "\n",
  "\u{B}",
  "\u{85}",
  "\u{A0}",
  "\u{2007}",
  "\u{200A}",
  "\u{202F}",
  "\u{3000}",
]

// No two of these are one offer.
const distinct: List<Text> = [
  "save20",
  "save 20",
  "save-20",
  "save20\u{200E}",
  "s\u{430}ve20",
  "20% off",
  "20 % off",
  "20%off",
  "café",
  "cafe",
]

// The same offer to a reader, as it might arrive after being pasted.
fn pasted(edit rng: random.Rng, offer: Str) -> Text {
  var text = ""
  for letter in "{" ".repeat(rng.below(2))}{offer}{" ".repeat(rng.below(2))}".chars {
    for _ in 0..if letter == ' ' { 1 + rng.below(3) } else { 1 } {
      text += pick(edit rng, hidden)
      text += match (letter, rng.below(2)) {
        (' ', _) => pick(edit rng, spaces)
        ('é', 0) => "e{pick(edit rng, hidden)}\u{301}"
        (_, 0) => unicode.upper("{letter}")
        else => "{letter}"
      }
    }
  }

  text + pick(edit rng, hidden)
}

test "two emails make one offer just when they read the same, however they're pasted" (seed: u64) {
  var rng = random.new(seed)
  for first in distinct {
    for second in distinct {
      (one, other) = (pasted(edit rng, first), pasted(edit rng, second))
      draft = sequence("a", [email("e", "f", one), email("f", offer: other)])
      expect emails_by_offer(journeys.join([draft])).size == if first == second { 1 } else { 2 }
    }
  }
}
