// Checks routines that reveal cards more than once.
import ./helpers { outcome, printed_deck }

test "a card that several phases show is listed once, under the first name that it's given" {
  trick = """
    deck 5
    reveal "Red Joker" any 2C face down
    turn over top 3
    reveal any QH "red  joker" face up
    cut 4
    """
  expect printed_deck(trick).lines()[1..] == [
    `    1  "Red Joker" face down`,
    "    2  QH face down",
    "    3  2C face down",
    "  4-5  free (2 cards)",
  ]
}

test "each phase has its own rest, which covers the cards that earlier phases showed" {
  trick = """
    deck 6
    reveal AS face up at 2
    reveal the rest face down
    turn over 2
    reveal the rest face down
    shuffle in
    lift 2 onto left
    reveal KD face down of left
    gather left
    """
  expect printed_deck(trick).lines()[1..] == [
    "    1  any card face down",
    "    2  AS face up",
    "    3  any card face down",
    "    4  KD face down",
    "  5-6  any card face down (2 cards)",
  ]
  expect outcome("deck 2; reveal AS face up; cut 0; reveal the rest face down")
    == "4: position 1 of the deck is face up, from line 2"
}

test "any move ends a phase, but a comment or a blank line doesn't" {
  move = each("cut 0", "turn over top 0", "deal 0 into A", "lift 0 onto A", "gather deck")
  twice = "deck 4\nreveal AS face up\n{move}\nreveal AS face up"
  expect printed_deck(twice).lines()[1..] == ["    1  AS face up", "  2-4  free (3 cards)"]
  expect outcome("{twice}; ; # still the same phase; reveal AS face up")
    == "7: position 1 of the deck is already revealed"
}

test "a move after the last reveal changes nothing, but has to be possible" {
  expect printed_deck("deck 5\nreveal AS face up\nturn over\ndeal all into A B").lines()[1..]
    == ["    1  AS face up", "  2-5  free (4 cards)"]
  expect outcome("deck 5; reveal AS face up; shuffle top larger, bottom leads")
    == "3: the deck has 5 cards, so the larger half has to lead, or two of its cards would end up together"
}

test "a card that's somewhere else is found, even in a pile that the line doesn't name" {
  expect outcome(
    "deck 52; piles north east south dealer; deal 20 into north east south dealer; "
      + "reveal AS AH AD AC face down of dealer; gather north east south dealer; "
      + "deal 20 into north east south dealer; reveal AS KS QS JS 10S face down of dealer"
  ) == "7: AS, from line 4, is now at position 2 of pile dealer"
  expect outcome(
    `deck 6; reveal "Joker" face up; deal 4 into A Left; deal 2 into a; reveal "JOKER" face up of left`
  ) == `5: "Joker", from line 2, is now at position 4 of pile A`
  expect outcome("deck 6; reveal th face up at 5; lift 2 onto A; reveal 10H face up of A")
    == "4: 10H, from line 2, is now at position 3 of the deck"
}

test "a position that holds another card has the line that named it" {
  expect outcome(
    "deck 6; reveal any face up at 3; cut 1; reveal KS face up at 2; cut 1; reveal QH face down; cut 7"
  ) == "6: position 1 of the deck holds KS, from line 4"
}

test "a card that faces the other way has the line that first revealed it" {
  expect outcome(
    "deck 6; reveal any face up; cut 0; reveal AS face up; deal 3 into left turning each; "
      + "reveal the rest of left face up"
  ) == "6: position 3 of pile left is face down, from line 2"
}

test "the first card of the line is blamed, whichever reason it has" {
  shown = "deck 4; reveal any KS AS face up; cut 0"
  expect outcome("{shown}; reveal any AS face down")
    == "4: position 1 of the deck is face up, from line 2"
  expect outcome("{shown}; reveal any AS AS face up")
    == "4: AS, from line 2, is now at position 3 of the deck"
}

test "a card that its own phase has revealed is a repeat, even if it also clashes" {
  again = "deck 4; reveal AS KS face up; cut 0; reveal AS face up"
  expect outcome("{again}; reveal AS face up at 2") == "5: AS is already revealed"
  expect outcome("{again}; reveal KS face down") == "5: position 1 of the deck is already revealed"
}

test "a clash is reported before any later mistake" {
  later = each("cut 9", "juggle", `reveal "AS`, "reveal AS face up at 9")
  expect outcome("deck 4; reveal AS face up; cut 1; reveal AS face up; {later}")
    == "4: AS, from line 2, is now at position 4 of the deck"
}
