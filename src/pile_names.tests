// Checks which words can name a pile, with and without a list of piles, in every place where the
// notation has one.
import ./notation { read_trick }

// Each has a pile in place of the @. It's a sound line after `lift 2 onto @`.
const lines_with_a_pile: List<Text> = [
  "cut 1 of @",
  "turn over @",
  "turn over top 1 of @",
  "shuffle @ out",
  "deal 2 into @ A",
  "deal 2 into A @",
  "deal 2 into A @ turning each",
  "deal 1 from @ into A",
  "lift 1 onto @",
  "lift 1 from @ onto A",
  "gather @",
  "gather deck @",
  "gather deck onto @",
  "reveal AS face up of @",
  "reveal the rest of @ face up",
]

// Returns why a line is refused, or none if it's accepted.
fn refusal(earlier_lines: Str, line: Str) -> Text? {
  _ = read_trick("{earlier_lines}\n{line}") catch rejection {
    :bad_line(_, refused, reason) = rejection else return none
    expect refused == line
    return reason
  }

  none
}

test "a word that only looks like a facing names a pile" {
  name = each("faces", "face-up-2", "face_up", "upface")
  for line in lines_with_a_pile {
    expect refusal("deck 8\nlift 2 onto {name}", line.replace("@", name)) is none
  }
}

test "no facing names a pile, in any capitals or any place" (is_capital: [Bool; 9]) {
  facing = "face{each(" ", "-", "")}{each("up", "down")}"
  var word = ""
  for at, letter in facing.bytes {
    word.push_char(Char(if is_capital[at] { letter.upper_ascii() } else { letter }))
  }

  expect refusal("deck 8", "piles A {word}") is not none
  for line in lines_with_a_pile {
    expect refusal("deck 8", line.replace("@", word)) is not none
  }
}

test "a pile that isn't listed is refused by its name, in any place" {
  earlier_lines = "deck 8\npiles A Packet\nlift 2 onto packet"
  for line in lines_with_a_pile {
    expect refusal(earlier_lines, line.replace("@", "PACKET")) is none
    expect refusal(earlier_lines, line.replace("@", "Pakcet"))
      == "pile Pakcet isn't listed in the `piles` line"
  }
}

test "a list has one or more different names, and doesn't have the deck" {
  expect refusal("deck 8", each("piles A", "PILES a, Left-hand_2, cut  # deck")) is none
  expect refusal("deck 8", each("piles", "piles , # A"))
    == "expected the name of a pile, but the line ends"
  expect refusal("deck 8", "piles a B A") == "pile A is listed twice"
  expect refusal("deck 8", each("piles deck", "piles A Deck"))
    == "the deck can't be listed as a pile"
  slip = each("2a", "a.b", "é", "AND", "piles", `"B"`)
  expect refusal("deck 8", "piles A {slip}") == "expected the name of a pile, but found `{slip}`"
}

test "piles are listed once, straight after the deck's size" {
  expect refusal("# A trick\ndeck 8\n\n# my piles", "piles B") is none
  expect refusal("", "piles B")
    == "expected the deck's size first, as in `deck 52`, but found `piles`"

  // Even a line that changes nothing comes between them.
  between = each(
    "piles A",
    "cut 0",
    "turn over top 0",
    "lift 0 onto B",
    "gather deck",
    "reveal any face up",
    "reveal the rest face up",
  )

  expect refusal("deck 8\n{between}", "piles B")
    == "piles are listed only once, straight after the deck's size"
}

test "a listed pile doesn't exist until a move makes it" {
  dealt = "deck 8\npiles A B C\ndeal 4 into A B"
  expect refusal(dealt, each("gather A B C", "cut 0 of C")) == "there's no pile C"
  expect refusal(dealt, "gather A B onto C") is none
}

test "a name of two words is refused for its missing comma, and not for one of its words" {
  earlier_lines = "deck 8\npiles left-hand right-hand\ndeal 4 into left-hand right-hand"
  reason = "only some of these piles have a comma between them: "
    + "write `left, hand` for two piles, or `left-hand` for one"
  expect refusal("deck 8", "piles left hand, right hand") == reason
  expect refusal(earlier_lines, "{each("deal 2 into", "gather")} left hand, right hand") == reason
}

// There's a pile `hand`, so a line that's cut short at its # could pass for a whole one.
test "a numbered pile is never taken for the pile without its number" (number: u16) {
  name = "hand{each("#", " #", "\t#", ", #", "# ", "#no")}{number}"
  listed = each("", "piles A hand\n")
  expect refusal("deck 8", "piles A {name}") is not none
  for line in lines_with_a_pile {
    expect refusal("deck 8\n{listed}lift 2 onto hand", line.replace("@", name)) is not none
  }
}
