// Reads the lines that are moves.
part of notation

fn Reader.read_move(edit self, edit words: Words) {
  if words.accept("cut") { return @read_cut(edit words) }
  if words.accept("turn") { return @read_turn(edit words) }
  fail words.expected("`cut`, `turn over` or `reveal`")
}

// cut COUNT
fn Reader.read_cut(edit self, edit words: Words) {
  count = words.number("the number of cards to cut")
  source = @the_deck()
  words.end()
  @perform(source, :cut(count))
}

// turn over [top COUNT | bottom COUNT | POSITION [to POSITION]]
fn Reader.read_turn(edit self, edit words: Words) {
  words.keyword("over")
  selection = read_selection(edit words)
  source = @the_deck()
  words.end()
  group = match selection {
    :whole => Group { above: 0, count: source.size }
    :from_top(group) => group
    :bottom(count) => source.bottom(count)
  }

  @perform(source, :turn(group))
}

// Some of a packet's cards, before it's known which packet.
type Selection = whole | from_top(Group) | bottom(Size)

fn read_selection(edit words: Words) -> Selection {
  if words.accept("top") {
    return :from_top(Group { above: 0, count: words.number("the number of cards") })
  }

  if words.accept("bottom") { return :bottom(words.number("the number of cards")) }
  if not words.is_at_number() { return :whole }
  first = read_depth(edit words, "a position")
  last = if words.accept("to") { read_depth(edit words, "the last position") } else { first }
  if last < first {
    fail Mistake { message: "the position nearer the top has to come first" }
  }

  :from_top(Group { above: first, count: last - first + 1 })
}

fn Reader.perform(edit self, source: Named, take action: Action) {
  @routine.add(Move { packet: source.packet, action }) catch refusal {
    fail explain(refusal, source)
  }
}

fn explain(refusal: Refusal, source: Named) -> Mistake {
  match refusal {
    :too_few_cards => source.too_few_cards()
  }
}
