// Reads the lines that are reveals.
part of notation

// reveal CARD... face up|down [at top | at bottom | at POSITION] [of PACKET]
fn Reader.read_reveal(edit self, edit words: Words, line: Int) {
  proved require fits(@reveals, @routine)

  if words.accept("the") { return @read_rest(edit words, line) }
  cards = read_cards(edit words)
  facing = read_facing(edit words)
  first_depth = read_first_depth(edit words)
  source = @read_source_after(edit words, "of")
  words.end()

  above = first_depth else source.bottom(cards.size).above
  if above + cards.size > source.size { fail source.too_few_cards() }
  for index, card in cards { @demand(source, card, above + index, facing, line) }
}

// reveal the rest [of PACKET] face up|down
fn Reader.read_rest(edit self, edit words: Words, line: Int) {
  proved require fits(@reveals, @routine)

  words.keyword("rest")
  source = @read_source_after(edit words, "of")
  facing = read_facing(edit words)
  words.end()
  @reveals.add_rest(@routine, source.packet, facing, line) catch refusal {
    fail @explain_reveal(refusal, source)
  }
}

// Reads one or more cards. `any` stands for a card whose name doesn't matter, and is read as none.
fn read_cards(edit words: Words) -> List<Text?> {
  var cards = List<Text?>()
  while cards.is_empty() or not words.is_at("face") {
    if words.accept("any") {
      cards.push(none)
    } else if words.peek() is some(word) and card_named(word) is some(card) {
      words.skip()
      cards.push(card)
    } else {
      card_form = "a card such as AS, 10H or \"joker\""
      fail words.expected(if cards.is_empty() { card_form } else { "{card_form}, or `face`" })
    }
  }

  cards
}

fn read_facing(edit words: Words) -> Facing {
  words.keyword("face")
  if words.accept("up") { return :up }
  if words.accept("down") { return :down }
  fail words.expected("`up` or `down`")
}

// Returns how many cards are above the first one that's revealed, or none for `at bottom`.
fn read_first_depth(edit words: Words) -> Size? {
  if not words.accept("at") or words.accept("top") { return 0 }
  if words.accept("bottom") { return none }
  read_depth(edit words, "`top`, `bottom` or a position")
}

fn Reader.demand(edit self, source: Named, card: Text?, depth: Size, facing: Facing, line: Int) {
  proved require fits(@reveals, @routine), depth < @routine.size_of(source.packet)

  placement = Placement { packet: source.packet, depth, facing }
  @reveals.add(@routine, Demand { card, placement }, line) catch refusal {
    fail @explain_reveal(refusal, source)
  }
}

// Puts into words why a line can't reveal cards of `source`.
fn Reader.explain_reveal(self, refusal: reveals.Refusal, source: Named) -> Mistake {
  message = match refusal {
    :already_revealed(repeat) => "{describe_repeat(repeat, source)} is already revealed"
    :too_many_cards => "a trick can reveal at most {max_revealed.with_noun("card")}"
    :clash(clash, now) => @describe_clash(clash, now, source)
  }

  Mistake { message }
}

fn describe_repeat(repeat: Repeat, source: Named) -> Text {
  match repeat {
    :position(depth) => place(depth, source.title)
    :card(name) => name
    :rest => "the rest of {source.title}"
  }
}

fn Reader.describe_clash(self, clash: Clash, now: Placement, source: Named) -> Text {
  title = if now.packet == source.packet { source.title } else { @title_of(now.packet) }
  here = place(now.depth, title)
  match clash.reason {
    :elsewhere(card) => "{card}, from line {clash.line}, is now at {here}"
    :other_card(card) => "{here} holds {card}, from line {clash.line}"
    :other_facing => "{here} is face {now.facing.name}, from line {clash.line}"
  }
}

fn place(depth: Size, title: Str) -> Text { "position {depth + 1} of {title}" }
