// Checks which words can name a pile, in every place where the notation has one.
import ./notation { read_trick }

// Each has a pile in place of the @. It's a sound line after `lift 2 onto @`.
const lines_with_a_pile: List<Text> = [
  "cut 1 of @",
  "turn over @",
  "turn over top 1 of @",
  "shuffle @ out",
  "deal 2 into @ A",
  "deal 2 into A @",
  "deal 2 into A @ turning each",
  "deal 1 from @ into A",
  "lift 1 onto @",
  "lift 1 from @ onto A",
  "gather @",
  "gather deck @",
  "gather deck onto @",
  "reveal AS face up of @",
  "reveal the rest of @ face up",
]

// Returns why a line is refused, or none if it's accepted.
fn refusal(earlier_lines: Str, line: Str) -> Text? {
  _ = read_trick("{earlier_lines}\n{line}") catch rejection {
    :bad_line(_, refused, reason) = rejection else return none
    expect refused == line
    return reason
  }

  none
}

test "a word that only looks like a facing names a pile" {
  name = each("faces", "face-up-2", "face_up", "upface")
  for line in lines_with_a_pile {
    expect refusal("deck 8\nlift 2 onto {name}", line.replace("@", name)) is none
  }
}

test "no facing names a pile, in any capitals or any place" (is_capital: [Bool; 9]) {
  facing = "face{each(" ", "-", "")}{each("up", "down")}"
  var word = ""
  for at, letter in facing.bytes {
    word.push_char(Char(if is_capital[at] { letter.upper_ascii() } else { letter }))
  }

  for line in lines_with_a_pile {
    expect refusal("deck 8", line.replace("@", word)) is not none
  }
}
