import random
import ./samples

// What names are made of, and what a reader sees of each once it's printed. The model knows that
// from this table, and not from the unicode package.
table Piece       | written: Str       | seen: Str {
  ham             | "Ham"              | "ham"
  capitals        | "HAM"              | "ham"
  cyrillic        | "\u{41d}\u{430}m"  | "(cyrillic)"
  quantity        | "x2"               | "x2"
  accent          | "\u{e9}"           | "(accent)"
  split_accent    | "E\u{200b}\u{301}" | "(accent)"
  space           | " "                | " "
  no_break_space  | "\u{a0}"           | " "
  wide_space      | "\u{3000}"         | " "
  no_width        | "\u{200b}"         | ""
  byte_order_mark | "\u{feff}"         | ""
  soft_hyphen     | "\u{ad}"           | ""
  direction_mark  | "\u{200f}"         | ""
  tab             | "\t"               | "(replaced)"
  override        | "\u{202e}"         | "(replaced)"
}

data SpelledLine { pieces: List<Piece>, is_pair: Bool, is_deli: Bool }

fn SpelledLine.line(self) -> Line {
  Line {
    name: @pieces.map(piece => piece.written).join(""),
    category: if @is_deli { "deli" } else { "bakery" },
    quantity: if @is_pair { 2 } else { 1 },
    amount: 1,
  }
}

fn SpelledLine.seen(self) -> Text {
  var seen = @pieces.map(piece => piece.seen).join("")
  if @is_pair { seen.add(" x2") }
  seen.words().list().join(" ")
}

// Lines are numbered just when two different goods read the same. Returns whether they were.
fn check_labels(spelled: [SpelledLine]) -> Bool {
  is_confusing = spelled.any(a => spelled.any(b => {
    a.seen() == b.seen() and (a.line().name != b.line().name or a.is_deli != b.is_deli)
  }))

  labels = line_labels(spelled.map(one => one.line()))
  expect labels.size == spelled.size
  for at, one in spelled {
    label = one.line().name + if one.is_pair { " x2" } else { "" }
    expect labels[at] == if is_confusing { "Item {at + 1} ({label})" } else { label }
  }

  is_confusing
}

test "lines are numbered just when two different goods read the same" {
  var rng = random.new(11), numbered = 0
  for _ in 0..10_000 {
    var spelled = List<SpelledLine>()
    for _ in 0..rng.between(2, 4) {
      var pieces: List<Piece> = [:ham]
      for _ in 0..rng.below(4) {
        pieces.insert(rng.below(pieces.size + 1), Piece.all[rng.below(Piece.all.size)])
      }

      spelled.push(SpelledLine { pieces, is_pair: rng.chance(0.3), is_deli: rng.chance(0.8) })
    }

    if check_labels(spelled) { numbered += 1 }
  }

  expect 1000 <= numbered <= 9000
}

test "any names are numbered by the same rule, even those with nothing to see" (
  spelled: List<SpelledLine>,
) {
  _ = check_labels(spelled)
}

fn are_numbered(name: Str, other: Str) -> Bool {
  line_labels([samples.line(name, "deli", 1), samples.line(other, "deli", 1)])[0] != name
}

test "letters of different alphabets don't read the same" {
  expect not are_numbered("Cola", "\u{421}\u{43e}la")
}

fn chars_with(property: Str) -> List<Char> {
  var chars = List<Char>()
  for range in (unicode.property_ranges(property) else panic("it's a property")).chunks(2) {
    for code in range[0]..=range[1] {
      chars.push(Char.of(u32(code)) else panic("it's a character"))
    }
  }

  chars
}

// A character that's printed as a replacement can be seen, whatever it was.
test "every invisible character reads as nothing, and every kind of whitespace as a space" {
  for c in chars_with("Default_Ignorable_Code_Point") {
    expect are_numbered("Ham Roll", "Ham{c} {c} Roll") == (displayed("{c}") != "\u{fffd}")
  }

  for c in chars_with("White_Space") {
    expect are_numbered("Ham Roll", "Ham{c}{c}Roll") == (displayed("{c}") != "\u{fffd}")
    expect not are_numbered("HamRoll", "Ham{c}Roll")
  }
}
