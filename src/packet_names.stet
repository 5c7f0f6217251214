// Reads the names of packets. Apart from the deck, each is a pile that the magician has named.
part of notation

// A packet, with what a message calls it and how many cards it has now.
data Named { packet: Packet, title: Text, size: Size }

const name_bytes = ascii_set_where(c => c is 'a'..='z' | 'A'..='Z' | '0'..='9' | '_' | '-')

// These can't name a pile. Some aren't in the notation, but would make a slip such as
// `deal 6 into two piles` or `deal 6 into A B face-up` mean something that was never intended.
const reserved_words: List<Text> = [
  "all", "and", "at", "bottom", "down", "each", "face", "face-down", "face-up", "facedown",
  "faceup", "from", "in", "into", "of", "on", "onto", "out", "over", "pile", "piles", "the", "to",
  "top", "turning", "up",
]

fn is_name(word: Str) -> Bool {
  word.get(0) is some(first)
    and first.is_letter()
    and word.bytes.all(byte => name_bytes.has(byte))
    and not reserved_words.has(word.lower_ascii())
}

// Returns the next word if it could name a packet.
fn peek_name(words: Words) -> Str? {
  word = try words.peek()
  if is_name(word) { word } else { none }
}

fn read_name(edit words: Words) -> Str {
  name = peek_name(words) else fail words.expected("the name of a pile")
  words.skip()
  name
}

// Reads one or more names. Their commas are checked before any of them is looked up, or the reason
// for refusing `spectator, my hand` could be about a pile that was never meant, such as `my`.
fn read_names(edit words: Words) -> List<Str> {
  claim if succeeds { result.size > 0 }

  if words.find_missing_comma(is_name) is some((first, second)) {
    fail Mistake {
      message: "only some of these piles have a comma between them: "
        + "write `{first}, {second}` for two piles, or `{first}-{second}` for one",
    }
  }

  var names: List<Str> = [read_name(edit words)]
  while peek_name(words) is some(name) {
    names.push(name)
    words.skip()
  }

  names
}

fn is_deck(name: Str) -> Bool { name.equals_no_case_ascii("deck") }

// piles NAME...
fn Reader.read_pile_list(edit self, edit words: Words) {
  // It makes no pile, and moves no card.
  claim identical(self, Reader { ..old self, piles: @piles })
  claim every packet: Packet {
    is_on_table(@piles, packet) == is_on_table(old @piles, packet)
  }

  claim if succeeds { @piles.listed is not none }

  is_after_deck = @piles.listed is none
    and @piles.is_empty()
    and @routine.steps.is_empty()
    and @reveals.count == 0
  if not is_after_deck {
    fail Mistake { message: "piles are listed only once, straight after the deck's size" }
  }

  for name in read_names(edit words) {
    if is_deck(name) {
      fail Mistake { message: "the deck can't be listed as a pile" }
    }

    if not @piles.add_to_list(name) { fail Mistake { message: "pile {name} is listed twice" } }
  }

  if words.peek() is not none { fail words.expected("the name of a pile") }
}

fn Reader.check_listed(self, name: Str) {
  if not @piles.allows(name) {
    fail Mistake { message: "pile {name} isn't listed in the `piles` line" }
  }
}

fn Reader.the_deck(self) -> Named {
  Named { packet: deck, title: "the deck", size: @routine.size_of(deck) }
}

// Returns what a message calls a packet that the line itself doesn't name.
fn Reader.title_of(self, packet: Packet) -> Text {
  if packet == deck { return @the_deck().title }
  "pile {@piles.spelling(packet) else panic("a card is in the deck or a named pile")}"
}

// Returns a packet that has been made already, though it may be empty now.
fn Reader.packet_named(self, name: Str) -> Named {
  if is_deck(name) { return @the_deck() }
  @check_listed(name)
  packet = @piles.find(name) else fail Mistake { message: "there's no pile {name}" }
  Named { packet, title: "pile {name}", size: @routine.size_of(packet) }
}

// Returns a packet to put cards on. A new name starts a new pile.
fn Reader.destination_named(edit self, name: Str) -> Packet {
  claim if succeeds { is_on_table(@piles, result) }
  claim every packet: Packet {
    if is_on_table(old @piles, packet) { is_on_table(@piles, packet) }
  }

  if is_deck(name) { return deck }
  @check_listed(name)
  @piles.find_or_make(name)
}

// Reads which packet a line works on, if `is_named`. Otherwise it works on the deck.
fn Reader.read_source(self, edit words: Words, is_named: Bool) -> Named {
  source = if is_named { @packet_named(read_name(edit words)) } else { @the_deck() }
  if source.size == 0 { fail Mistake { message: "{source.title} has no cards" } }
  source
}

// Reads a source such as `of A`, which may be left out.
fn Reader.read_source_after(self, edit words: Words, preposition: Str) -> Named {
  is_named = words.accept(preposition)
  @read_source(edit words, is_named)
}

fn Named.bottom(self, count: Size) -> Group {
  if count > @size { fail @too_few_cards() }
  Group { above: @size - count, count }
}

fn Named.too_few_cards(self) -> Mistake {
  Mistake { message: "{@title} has only {@size.with_noun("card")}" }
}
