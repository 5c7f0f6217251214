// Checks that a card is known by any of its spellings, and is never taken for another. Each name
// is drawn as a card and a way to write it, so the answer doesn't come from reading the name back.
import ./helpers { expect_refused_at, printed_deck }
import ./notation { read_trick }
import ./rehearsal_model/spelling { Separator }

type Pick = playing(rank: Rank, suit: Suit) | other(Other)
type Rank = Int where it is 1 | 10 | 13
type Suit = h | s

// These are all different cards, however alike they look.
table Other    | words: Str {
  red_joker    | "red joker"
  run_together | "redjoker"
  hyphenated   | "red-joker"
  with_comma   | "red, joker"
  no_break     | "red\u{a0}joker"
  small_accent | "é"
  large_accent | "É"
  in_words     | "ace of spades"
  second       | "second as"
  spaced_ace   | "a s"
  spaced_ten   | "10 h"
  any_word     | "any"
  t_alone      | "t"
  ten_alone    | "10"
}

type Spaces = Int where 0 <= it <= 2

data Writing {
  is_capital: [Bool; 5],
  is_quoted: Bool,  // A playing card may be, and any other has to be.
  is_short: Bool,   // T for 10
  before: Spaces,
  after: Spaces,
  extra_between: [Spaces; 2],
}

fn code(rank: Rank, suit: Suit, is_short: Bool) -> Text {
  letters = if rank == 1 { "a" } else if rank == 13 { "k" } else if is_short { "t" } else { "10" }
  "{letters}{suit}"
}

fn Pick.written(self, writing: Writing) -> Text {
  plain = match self {
    :playing(rank, suit) => code(rank, suit, writing.is_short)
    :other(other) => copy other.words
  }

  var name = "", gaps = 0
  for at, char in plain.char_list() {
    name.add(if writing.is_capital[at % 5] { "{char}".upper_ascii() } else { "{char}" })
    if char == ' ' {
      name.add(" ".repeat(writing.extra_between[gaps]))
      gaps += 1
    }
  }

  if self is :playing(_, _) and not writing.is_quoted { return name }
  "\"{" ".repeat(writing.before)}{name}{" ".repeat(writing.after)}\""
}

fn Pick.printed(self, writing: Writing) -> Text {
  :playing(rank, suit) = self else return @written(writing)
  code(rank, suit, false).upper_ascii()
}

// Reveals two cards, either on one line or in different packets.
fn expect_each_card_once(first: (Pick, Writing), second: (Pick, Writing), is_one_line: Bool) {
  between = if is_one_line { " " } else { " face up of A\nreveal " }
  cards = "{first.0.written(first.1)}{between}{second.0.written(second.1)}"
  text = "deck 2\nlift {if is_one_line { 0 } else { 1 }} onto A\nreveal {cards} face up"
  if first.0 == second.0 {
    expect read_trick(text) fails :bad_line(number, _, reason)
      and number == text.lines().size
      and reason == "{second.0.printed(second.1)} is already revealed"
  } else {
    expect printed_deck(text).lines()[1..]
      == ["  1  {first.0.printed(first.1)} face up", "  2  {second.0.printed(second.1)} face up"]
  }
}

test "a card is refused the second time, however it's written" (
  card: Pick,
  first: Writing,
  second: Writing,
  is_one_line: Bool,
) {
  expect_each_card_once((card, first), (card, second), is_one_line)
}

test "different cards are told apart, and each is printed as it should be" (
  card: Pick,
  first: Writing,
  second: Writing,
  is_one_line: Bool,
) {
  var others = Other.all.map(other => Pick.other(other))
  for suit in Suit.all { others.extend([Pick.playing(1, suit), :playing(10, suit)]) }
  for other in others {
    expect_each_card_once((card, first), (other, second), is_one_line)
  }
}

// The ways to write one card of a row. Each card has its own number in place of the @.
table Form      | written: Str {
  plain         | "@H"
  unnamed       | "any"
  quoted        | `"@H"`
  punctuated    | `" card, #@ "`
  quotes_first  | `""@H" signed"`
  quotes_inside | `"signed@ "@H" card@"`
  quotes_last   | `"signed "@H""`
  doubled_quote | `"@"" nail@"`
}

// Each card has a separator after it, or else touches what comes next.
type Row = List<(Form, Separator?)> where 1 <= it.size <= 3

test "a row has one position for each card that's written, or is refused" (row: Row) {
  first_gap = each([""] + Separator.all.map(separator => separator.written))
  var line = "reveal{first_gap}", is_clear = not first_gap.is_empty()
  for index, (form, gap) in row {
    line.add(form.written.replace("@", "{index + 2}") + (gap?.written else ""))
    if gap is none or form.written.count("\"") > 2 { is_clear = false }
  }

  text = "deck 9\n{line}face up"
  if is_clear {
    expect read_trick(text).reveals.count == row.size
  } else {
    expect_refused_at(2, text)
  }
}
