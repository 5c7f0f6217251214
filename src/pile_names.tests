// Checks which words can name a pile, with and without a list of piles, in every place where the
// notation has one.
import ./helpers { expect_refused_at, outcome, printed_deck }

// Each has a pile in place of the @. It's a sound line after `lift 2 onto @`.
pub const lines_with_a_pile: List<Text> = [
  "cut 1 of @",
  "turn over @",
  "turn over top 1 of @",
  "shuffle @ out",
  "deal 2 into @ A",
  "deal 2 into A @",
  "deal 2 into A @ turning each",
  "deal 1 from @ into A",
  "lift 1 onto @",
  "lift 1 from @ onto A",
  "gather @",
  "gather deck @",
  "gather deck onto @",
  "reveal AS face up of @",
  "reveal the rest of @ face up",
]

test "a word that only looks like a facing names a pile" {
  name = each("faces", "face-up-2", "face_up", "upface")
  earlier_lines = "deck 8\nlift 2 onto {name}\nreveal any face up\n"
  for line in lines_with_a_pile {
    expect printed_deck(earlier_lines + line.replace("@", name)) succeeds
  }
}

test "no facing names a pile, in any capitals or any place" (is_capital: [Bool; 9]) {
  facing = "face{each(" ", "-", "")}{each("up", "down")}"
  var word = ""
  for at, letter in facing.bytes {
    word.push_char(Char(if is_capital[at] { letter.upper_ascii() } else { letter }))
  }

  expect_refused_at(2, "deck 8\npiles A {word}")
  for line in lines_with_a_pile { expect_refused_at(2, "deck 8\n{line.replace("@", word)}") }
}

test "a pile that isn't listed is refused by its name, in any place" {
  earlier_lines = "deck 8\npiles A Packet\nlift 2 onto packet\nreveal any face up\n"
  for line in lines_with_a_pile {
    expect printed_deck(earlier_lines + line.replace("@", "PACKET")) succeeds
    expect outcome(earlier_lines + line.replace("@", "Pakcet"))
      == "5: pile Pakcet isn't listed in the `piles` line"
  }
}

test "a list has one or more different names, and doesn't have the deck" {
  list = each("piles A", "PILES a, Left-hand_2, cut  # deck")
  expect outcome("deck 8; {list}; reveal AS face up") == "1 AS up"
  expect outcome("deck 8; {each("piles", "piles , # A")}")
    == "2: expected the name of a pile, but the line ends"
  expect outcome("deck 8; piles a B A") == "2: pile A is listed twice"
  expect outcome("deck 8; {each("piles deck", "piles A Deck")}")
    == "2: the deck can't be listed as a pile"
  slip = each("2a", "a.b", "é", "AND", "piles", `"B"`)
  expect outcome("deck 8; piles A {slip}") == "2: expected the name of a pile, but found `{slip}`"
}

test "piles are listed once, straight after the deck's size" {
  expect outcome("# A trick; deck 8; ; # my piles; piles B; reveal AS face up") == "1 AS up"
  expect outcome("; piles B")
    == "2: expected the deck's size first, as in `deck 52`, but found `piles`"

  // Even a line that changes nothing comes between them.
  between = each(
    "piles A",
    "cut 0",
    "turn over top 0",
    "lift 0 onto B",
    "gather deck",
    "reveal any face up",
    "reveal the rest face up",
  )

  expect outcome("deck 8; {between}; piles B")
    == "3: piles are listed only once, straight after the deck's size"
}

test "a listed pile doesn't exist until a move makes it" {
  dealt = "deck 8; piles A B C; deal 4 into A B"
  expect outcome("{dealt}; {each("gather A B C", "cut 0 of C")}") == "4: there's no pile C"
  expect outcome("{dealt}; gather A B onto C; reveal AS face up of C") == "3 AS up"
}

test "a name of two words is refused for its missing comma, and not for one of its words" {
  earlier_lines = "deck 8; piles left-hand right-hand; deal 4 into left-hand right-hand"
  reason = "only some of these piles have a comma between them: "
    + "write `left, hand` for two piles, or `left-hand` for one"
  expect outcome("deck 8; piles left hand, right hand") == "2: {reason}"
  expect outcome("{earlier_lines}; {each("deal 2 into", "gather")} left hand, right hand")
    == "4: {reason}"
}
