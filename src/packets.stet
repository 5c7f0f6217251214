// The packets on the table: how they're numbered, and what the magician calls his piles.

pub type Packet = Size

// The trick starts with every card in the deck.
pub const deck: Packet = 0

// Holds the piles while they're gathered, because the destination may be one of them.
pub const hand: Packet = 1

// The piles come next, in the order that moves make them.
const first_pile: Packet = 2

// A pile is known by its name in lower case, so capitals don't matter to any of these methods.
pub type Piles {
  made: Map<Text, Text> = Map(),           // Each one's name, as the move that made it wrote it.
  pub readonly listed: Set<Text>? = none,  // The only names allowed, if the trick lists its piles.
}
  // No pile is ever made that isn't listed.
  claim if @listed is some(names) {
    every name, _ in @made { names.has(name) }
  }

// Whether a packet is the deck, or a pile that a move has made. The hand is neither.
pub spec fn is_on_table(piles: Piles, packet: Packet) -> Bool {
  packet == deck or first_pile <= packet < first_pile + piles.made.size
}

pub fn Piles.new() -> Piles { Piles {} }

// Returns whether no pile has been made, whatever is listed.
pub fn Piles.is_empty(self) -> Bool { @made.is_empty() }

// Adds a name to the list, which the first one starts. Returns false if it's there already.
pub fn Piles.add_to_list(edit self, name: Str) -> Bool {
  proved require @is_empty()
  claim @is_empty() and @listed is not none

  var names = @listed.take() else Set()
  is_new = names.add(name.lower_ascii())
  @listed = names
  is_new
}

pub fn Piles.allows(self, name: Str) -> Bool {
  names = @listed else return true
  names.has(name.lower_ascii())
}

// Returns the pile of this name, if a move has made it.
pub fn Piles.find(self, name: Str) -> Packet? {
  claim if result is some(pile) { pile != deck and pile != hand and is_on_table(self, pile) }

  first_pile + try @made.position(name.lower_ascii())
}

// Each name has a packet of its own.
pub proof fn no_pile_has_two_names(piles: Piles, a: Str, b: Str) {
  require a.lower_ascii() != b.lower_ascii()
  claim piles.find(a) is none or piles.find(a) != piles.find(b)
}

// Returns the pile of this name, and makes it first if it's new.
pub fn Piles.find_or_make(edit self, name: Str) -> Packet {
  proved require @allows(name)
  claim @find(name) == result
  claim every other: Text {
    if other.lower_ascii() != name.lower_ascii() { @find(other) == (old self).find(other) }
  }

  first_pile + @made.position_or_insert(name.lower_ascii(), name)
}

// Returns a pile's name, as the move that made it wrote it, or none if the packet isn't a pile.
pub fn Piles.spelling(self, packet: Packet) -> Str? {
  index = packet - first_pile
  if 0 <= index < @made.size { @made.value_at(index) } else { none }
}

test "a pile keeps its packet and its first spelling, in any capitals" {
  var piles = Piles.new()
  left = piles.find_or_make("Left")
  right = piles.find_or_make("right")
  expect piles.find_or_make("LEFT") == left and piles.find("Right") == right
  expect piles.spelling(left) == "Left" and piles.spelling(right) == "right"
  expect piles.find("middle") is none and piles.spelling(each(deck, hand, right + 1)) is none
}
