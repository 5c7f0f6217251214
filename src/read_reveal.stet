// Reads the lines that are reveals.
part of notation

// reveal CARD... face up|down [at top | at bottom | at POSITION] [of PACKET]
fn Reader.read_reveal(edit self, edit words: Words, line: Int) {
  proved require fits(@reveals, @routine)

  if words.accept("the") { return @read_rest(edit words, line) }
  cards = read_cards(edit words)
  facing = read_facing(edit words)
  first_depth = read_first_depth(edit words)
  source = @read_source_after(edit words, "of")
  words.end()

  above = first_depth else source.bottom(cards.size).above
  if above + cards.size > source.size { fail source.too_few_cards() }
  for index, card in cards { @demand(source, card, above + index, facing, line) }
}

// reveal the rest [of PACKET] face up|down
fn Reader.read_rest(edit self, edit words: Words, line: Int) {
  proved require fits(@reveals, @routine)

  words.keyword("rest")
  source = @read_source_after(edit words, "of")
  facing = read_facing(edit words)
  words.end()
  @reveals.add_rest(@routine, source.packet, facing, line) catch refusal {
    fail match refusal {
      RestTaken(_) => Mistake { message: "the rest of {source.title} is already revealed" }
      TooManyCards(_) => too_many_cards()
      ClashAt(found) => Mistake { message: @describe(found, source) }
    }
  }
}

// Reads one or more cards. `any` stands for a card whose name doesn't matter, and is read as none.
fn read_cards(edit words: Words) -> List<Text?> {
  var cards = List<Text?>()
  while cards.is_empty() or not words.is_at("face") {
    if words.accept("any") {
      cards.push(none)
    } else if words.peek() is some(word) and card_named(word) is some(card) {
      words.skip()
      cards.push(card)
    } else {
      card_form = "a card such as AS, 10H or \"joker\""
      fail words.expected(if cards.is_empty() { card_form } else { "{card_form}, or `face`" })
    }
  }

  cards
}

fn read_facing(edit words: Words) -> Facing {
  words.keyword("face")
  if words.accept("up") { return :up }
  if words.accept("down") { return :down }
  fail words.expected("`up` or `down`")
}

// Returns how many cards are above the first one that's revealed, or none for `at bottom`.
fn read_first_depth(edit words: Words) -> Size? {
  if not words.accept("at") or words.accept("top") { return 0 }
  if words.accept("bottom") { return none }
  read_depth(edit words, "`top`, `bottom` or a position")
}

fn Reader.demand(edit self, source: Named, card: Text?, depth: Size, facing: Facing, line: Int) {
  proved require fits(@reveals, @routine), depth < @routine.size_of(source.packet)

  placement = Placement { packet: source.packet, depth, facing }
  @reveals.add(@routine, Demand { card, placement }, line) catch refusal {
    message = match refusal {
      Repeat(:position_taken) => "{place(depth, source.title)} is already revealed"
      Repeat(:card_taken) => "{card else panic("only a named card can clash")} is already revealed"
      TooManyCards(_) => fail too_many_cards()
      ClashAt(found) => @describe(found, source)
    }

    fail Mistake { message }
  }
}

// Says how the cards really lie at the refused line, which reveals cards of `source`.
fn Reader.describe(self, found: ClashAt, source: Named) -> Text {
  Placement { packet, depth, facing } = found.placement
  here = place(depth, if packet == source.packet { source.title } else { @title_of(packet) })
  match found.clash {
    :elsewhere(card, _, line) => "{card}, from line {line}, is now at {here}"
    :other_card(card, line) => "{here} holds {card}, from line {line}"
    :other_facing(line) => "{here} is face {flipped(facing).name}, from line {line}"
  }
}

fn place(depth: Size, title: Str) -> Text { "position {depth + 1} of {title}" }

fn too_many_cards() -> Mistake {
  Mistake { message: "a trick can reveal at most {max_revealed.with_noun("card")}" }
}
