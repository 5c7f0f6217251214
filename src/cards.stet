// The names of cards.

// These are in the order that the listing by card has them.
const ranks: List<Text> = ["A", "2", "3", "4", "5", "6", "7", "8", "9", "10", "J", "Q", "K"]
const suits: List<Text> = ["C", "D", "H", "S"]

pub const pack_size = 52

// Returns how to print the card that a word names, or none if it doesn't name one. A card is a rank
// and a suit, such as 10H, th or "th", or else any other name in quotes, such as "red joker".
pub fn card_named(word: Str) -> Text? {
  if word.strip_prefix("\"")?.strip_suffix("\"") is some(name) {
    // The name is printed as it's written, so it mustn't be able to upset a terminal.
    if name.is_blank() or name.chars.any(char => char.is_unsafe_to_print()) { return none }
    return playing_card(name.trim()) else word
  }

  playing_card(word)
}

// Returns a text that two names share exactly when they mean the same card. It leaves out the
// quotes, the capitals A to Z, spaces at either end and extra spaces between words.
pub fn identity(name: Str) -> Text {
  // Other claims call this, and would say nothing of a name for which it didn't return.
  claim never panics
  claim terminates

  plain = name.trim_chars("\"").words().list().join(" ").upper_ascii()
  playing_card(plain) else plain
}

// Whether both are names, and of the same card.
pub spec fn name_one_card(a: Text?, b: Text?) -> Bool {
  opaque
  a is some(first) and b is some(second) and identity(first) == identity(second)
}

// Given a card's name as it's printed, returns how many cards come before it in a pack that's
// sorted by suit and then by rank, or none if it isn't a playing card.
pub fn place_in_pack(name: Str) -> Int? {
  suit = try suits.find_where(letter => name.ends_with(letter))
  rank = try ranks.find(name.trim_suffix(suits[suit]))
  suit * ranks.size + rank
}

// Returns the one spelling of a rank and a suit.
fn playing_card(word: Str) -> Text? {
  code = word.upper_ascii().replace("T", "10")
  is_card = suits.any(suit => code.strip_suffix(suit) is some(rank) and ranks.has(rank))
  if is_card { code } else { none }
}

test "a playing card has one spelling" {
  expect card_named(each("AS", "as", "As", `"as"`)) == "AS"
  expect card_named(each("10H", "TH", "th", `" TH "`)) == "10H"
}

test "any other card is named in quotes" { expect card_named(`"red Joker"`) == `"red Joker"` }

test "other words aren't cards" {
  expect card_named(each("", "S", "1S", "11H", "AX", "ASS", "joker", "é", `""`, `"`)) is none
  expect card_named("\"a\u{1b}[2J\"") is none
}

test "a sorted pack has clubs, diamonds, hearts and spades, each from ace to king" {
  pack = """
    AC 2C 3C 4C 5C 6C 7C 8C 9C 10C JC QC KC
    AD 2D 3D 4D 5D 6D 7D 8D 9D 10D JD QD KD
    AH 2H 3H 4H 5H 6H 7H 8H 9H 10H JH QH KH
    AS 2S 3S 4S 5S 6S 7S 8S 9S 10S JS QS KS
    """
  for place, name in pack.words().list() { expect place_in_pack(name) == place }
  expect place_in_pack(each(`"red joker"`, `"second AS"`, `"1S"`)) is none
}
