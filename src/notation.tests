import ./helpers { outcome }

test "revealed cards lie in a row, from the top unless the line says otherwise" {
  expect outcome("deck 9; reveal AS kh face up") == "1 AS up, 2 KH up"
  expect outcome("deck 9; reveal AS face down at top") == "1 AS down"
  expect outcome("deck 9; reveal AS, any, TC face up at 7") == "7 AS up, 8 any up, 9 10C up"
  expect outcome("deck 9; reveal AS KH face up at bottom") == "8 AS up, 9 KH up"
}

test "a reveal has to be possible" {
  expect outcome("deck 9; reveal AS KH face up at 9") == "2: the deck has only 9 cards"
  expect outcome("deck 1; reveal AS KH face up at bottom") == "2: the deck has only 1 card"
  expect outcome("deck 9; reveal AS face up at 0")
    == "2: positions count from 1, which is the top card"
  expect outcome("deck 9; reveal TH face up; reveal 10h face up at 2")
    == "3: 10H is already revealed"
  expect outcome("deck 9; reveal AS KH face up; reveal 2C face up at 2")
    == "3: position 2 of the deck is already revealed"
}

test "a reveal names its cards and their facing" {
  expect outcome("deck 9; reveal face up")
    == "2: expected a card such as AS, 10H or \"joker\", but found `face`"
  expect outcome("deck 9; reveal AS")
    == "2: expected a card such as AS, 10H or \"joker\", or `face`, but the line ends"
  expect outcome("deck 9; reveal AS face left") == "2: expected `up` or `down`, but found `left`"
}

test "cuts" {
  expect outcome("deck 9; cut 3; reveal AS face down") == "4 AS down"
  expect outcome("deck 9; cut 10") == "2: the deck has only 9 cards"
  expect outcome("deck 9; cut 3 4") == "2: expected the end of the line, but found `4`"
}

test "any group of cards can be turned over" {
  expect outcome("deck 9; turn over; reveal AS face up") == "9 AS down"
  expect outcome("deck 9; turn over top 3; reveal AS face up") == "3 AS down"
  expect outcome("deck 9; turn over bottom 3; reveal AS face up at 9") == "7 AS down"
  expect outcome("deck 9; turn over 2 to 4; reveal AS KH face up") == "1 AS up, 4 KH down"
  expect outcome("deck 9; turn over 2; reveal AS KH face up") == "1 AS up, 2 KH down"
  expect outcome("deck 9; turn over 4 to 2") == "2: the position nearer the top has to come first"
  group = each("top 10", "bottom 10", "10", "2 to 10")
  expect outcome("deck 9; turn over {group}") == "2: the deck has only 9 cards"
}

test "a trick is a deck, and then moves and at least one reveal" {
  expect read_trick("# nothing\n") fails :no_deck
  expect read_trick("deck 9\ncut 1\n") fails :no_reveal
  expect outcome("cut 1") == "1: expected the deck's size first, as in `deck 52`, but found `cut`"
  expect outcome("deck 0") == "1: a deck needs at least one card"
  expect outcome("deck 9; reveal AS face up; cut 1") == "1 AS up"
}

test "a refusal names its line, counting comments and blank lines" {
  expect read_trick("\u{feff}# A trick\r\ndeck 9\r\n\r\n  cut 10\r\n") fails rejection
    and rejection.message() == "line 4, `cut 10`: the deck has only 9 cards"
}

test "a shuffle says which half leads, and in an odd packet which is larger" {
  shown = "reveal AS KH face down"
  expect outcome("deck 6; shuffle {each("top leads", "out")}; {shown}") == "1 AS down, 4 KH down"
  expect outcome("deck 6; shuffle {each("bottom leads", "in")}; {shown}") == "1 KH down, 4 AS down"
  expect outcome("deck 7; shuffle top larger, top leads; {shown}") == "1 AS down, 5 KH down"
  expect outcome("deck 7; shuffle in, bottom larger; {shown}") == "1 KH down, 4 AS down"
}

test "eight out-shuffles restore a deck, and 26 in-shuffles reverse it" {
  shown = "reveal AS KH face down at 7"
  expect outcome("deck 52; {"shuffle out; ".repeat(8)}{shown}") == "7 AS down, 8 KH down"
  expect outcome("deck 52; {"shuffle in; ".repeat(26)}{shown}") == "45 KH down, 46 AS down"
}

test "a shuffle that's impossible or unclear is refused" {
  expect outcome("deck 7; shuffle top larger, bottom leads")
    == "2: the deck has 7 cards, so the larger half has to lead, or two of its cards would end up together"
  expect outcome("deck 7; shuffle out")
    == "2: the deck has 7 cards, so one half is larger: say `top larger` or `bottom larger`"
  expect outcome("deck 6; shuffle top larger, out")
    == "2: the deck has 6 cards, so its halves are equal, and neither is larger"
  expect outcome("deck 7; shuffle top larger")
    == "2: expected `top leads`, `bottom leads`, `out` or `in`, but the line ends"
  expect outcome("deck 6; shuffle in out") == "2: say only once which half leads"
  expect outcome("deck 6; shuffle top") == "2: expected `larger` or `leads`, but the line ends"
}

test "cards are dealt into named piles" {
  expect outcome("deck 9; deal 7 into A B C; reveal AS KH face down at top of b")
    == "2 KH down, 5 AS down"
  expect outcome("deck 9; deal all into A turning each; reveal AS face up of A") == "9 AS down"
  expect outcome("deck 9; deal 2 into A; deal 1 into A; reveal AS KH QD face up of A")
    == "1 QD up, 2 KH up, 3 AS up"
  expect outcome("deck 9; deal 3 into A; deal 2 from A into deck; reveal AS KH QD face up")
    == "2 AS up, 3 KH up, 4 QD up"
}

test "each move works on a pile" {
  move = each(
    ("cut 1 of A", "3 AS up"),
    ("turn over A", "1 AS down"),
    ("turn over top 3 of A", "2 AS down"),
    ("shuffle A in", "2 AS up"),
  )

  expect outcome("deck 9; deal 4 into A; {move.0}; reveal AS face up at top of A") == move.1
}

test "a deal that's impossible or unclear is refused" {
  expect outcome("deck 9; deal 10 into A") == "2: the deck has only 9 cards"
  expect outcome("deck 9; deal 4 into A deck") == "2: cards can't go from the deck onto itself"
  expect outcome("deck 9; deal 4 into A B a") == "2: a pile is named twice"
  expect outcome("deck 9; deal 4 into 2") == "2: expected the name of a pile, but found `2`"
  expect outcome("deck 9; deal 4 into two piles")
    == "2: expected the end of the line, but found `piles`"
  expect outcome("deck 9; deal 4 into A face up")
    == "2: expected the end of the line, but found `face`"
}

test "a packet has to exist and have cards" {
  expect outcome("deck 9; cut 1 of A") == "2: there's no pile A"
  expect outcome("deck 9; deal all into A; turn over") == "3: the deck has no cards"
  expect outcome("deck 9; deal 1 into A B; reveal AS face up of B") == "3: pile B has no cards"
}

test "a block is lifted without changing its order" {
  expect outcome("deck 9; lift 3 onto A; lift 2 onto A; reveal AS KH QD face up of A")
    == "1 QD up, 4 AS up, 5 KH up"
  expect outcome("deck 9; lift 3 onto A; lift all from A onto A")
    == "3: cards can't go from pile A onto itself"
}

test "piles are gathered with the first one on top" {
  dealt = "deck 4; deal 3 into A B C D"  // D is empty, and the deck has one card left.
  shown = "reveal AS 2S 3S 4S face up"
  expect outcome("{dealt}; gather C A D B; {shown}") == "1 2S up, 2 3S up, 3 AS up, 4 4S up"
  expect outcome("{dealt}; gather A deck B C; {shown}") == "1 AS up, 2 3S up, 3 4S up, 4 2S up"
  expect outcome("{dealt}; gather deck C A onto B; {shown} of B")
    == "1 3S up, 2 4S up, 3 2S up, 4 AS up"
  expect outcome("{dealt}; gather A B a") == "3: a pile is named twice"
  expect outcome("{dealt}; gather A E") == "3: there's no pile E"
}

test "the rest of a packet can be made to face one way" {
  expect outcome("deck 4; turn over top 2; reveal AS face up; reveal the rest face down")
    == "1 any up, 2 AS down, 3 any down, 4 any down"
  expect outcome("deck 4; deal 3 into A B; reveal the rest of A face up") == "1 any up, 3 any up"
  expect outcome("deck 4; reveal the rest face down; reveal AS face up")
    == "3: position 1 of the deck is already revealed"
}

test "a second `the rest` of a packet is refused, and not ignored" {
  expect outcome("deck 4; reveal AS face up; reveal the rest face up; reveal the rest face down")
    == "4: the rest of the deck is already revealed"
}

test "a card can't be revealed again in another spelling" {
  expect outcome(`deck 3; reveal AS "AS" "as" face up`) == "2: AS is already revealed"
  expect outcome(`deck 4; reveal AS face up; reveal "as" face up at 2`)
    == "3: AS is already revealed"
  expect outcome(`deck 4; reveal "red joker" face up; reveal " Red  Joker" face down at bottom`)
    == `3: " Red  Joker" is already revealed`
}

test "a name in quotes can't be repeated or blank" {
  expect outcome(`deck 3; reveal "joker" "joker" face up`) == `2: "joker" is already revealed`
  expect outcome(`deck 3; reveal " " face up`)
    == "2: expected a card such as AS, 10H or \"joker\", but found `\" \"`"
}

test "a pile's name is a letter and then letters, digits, - or _, and isn't a small word" {
  name = each("x", "Left-hand_2", "cut", "any")
  expect outcome("deck 3; deal 2 into {name}; reveal AS face up of {name}") == "2 AS up"
  slip = each("2a", "-a", "a.b", "é", "top", "AND", "pile")
  expect outcome("deck 3; deal 2 into {slip}")
    == "2: expected the name of a pile, but found `{slip}`"
}

test "a facing at the end of a deal doesn't become a pile" {
  expect outcome("deck 8; deal 4 into A B Face-Up; reveal AS face up of A")
    == "2: expected the end of the line, but found `Face-Up`"
}

test "a number can be 2^56, and no more" {
  most = 1 << 56
  expect outcome("deck {most}; lift all onto A; gather A; turn over 1 to {most}; reveal AS face up")
    == "{most} AS down"
  expect outcome("deck {most + 1}") == "1: {most + 1} is too large a number"
}

test "only the first mistake is reported" {
  expect outcome("deck 3; cut 4; shuffle out; juggle") == "2: the deck has only 3 cards"
}

test "a move after a comment isn't lost if an unusual line break comes between them" {
  line_break = each("\r", "\u{2028}")
  expect outcome("deck 6; cut 1  # first{line_break}cut 2; reveal AS face up")
    == "2: there's an unusual line break inside this line: end each line with LF or CR LF"
}

test "the rest of a vast deck is refused before it fills memory" {
  for size in [5_000_001, 1 << 56] {
    expect read_trick("deck {size}\nreveal the rest face up") fails rejection
      and rejection.message()
        == "line 2, `reveal the rest face up`: a trick can reveal at most 5,000,000 cards"
  }
}

test "what a line can't settle is taken as it's written" {
  expect outcome("deck 8; deal 6 into spectator my hand; reveal AS face up of spectator")
    == "4 AS up"
  expect outcome("deck 8; deal 6 into A B; reveal AS face up") == "7 AS up"
  expect outcome("deck 4; reveal KH as face up at bottom") == "3 KH up, 4 AS up"
}
