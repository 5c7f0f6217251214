// Reads the lines that are moves.
part of notation

fn Reader.read_move(edit self, edit words: Words) {
  claim if succeeds { nothing_was_refused() }

  // Any move ends the phase, and leaves what came before it as it was.
  claim if succeeds { @routine.steps.size > old @routine.steps.size }
  claim (old @routine.steps).is_prefix_of(@routine.steps)

  if words.accept("cut") { return @read_cut(edit words) }
  if words.accept("turn") { return @read_turn(edit words) }
  if words.accept("shuffle") { return @read_shuffle(edit words) }
  if words.accept("deal") { return @read_deal(edit words) }
  if words.accept("lift") { return @read_lift(edit words) }
  if words.accept("gather") { return @read_gather(edit words) }
  fail words.expected("`cut`, `turn over`, `shuffle`, `deal`, `lift`, `gather` or `reveal`")
}

// cut COUNT [of PACKET]
fn Reader.read_cut(edit self, edit words: Words) {
  claim if succeeds { nothing_was_refused() }

  count = words.number("the number of cards to cut")
  source = @read_source_after(edit words, "of")
  words.end()
  @perform(source, :cut(count))
}

// turn over [PACKET]
// turn over top COUNT | bottom COUNT | POSITION [to POSITION] [of PACKET]
fn Reader.read_turn(edit self, edit words: Words) {
  claim if succeeds { nothing_was_refused() }

  words.keyword("over")
  selection = read_selection(edit words)
  is_named = if selection is :whole { words.peek() is not none } else { words.accept("of") }
  source = @read_source(edit words, is_named)
  words.end()
  group = match selection {
    :whole => Group { above: 0, count: source.size }
    :from_top(group) => group
    :bottom(count) => source.bottom(count)
  }

  @perform(source, :turn(group))
}

// Some of a packet's cards, before it's known which packet.
type Selection = whole | from_top(Group) | bottom(Size)

fn read_selection(edit words: Words) -> Selection {
  if words.accept("top") {
    return :from_top(Group { above: 0, count: words.number("the number of cards") })
  }

  if words.accept("bottom") { return :bottom(words.number("the number of cards")) }
  if not words.is_at_number() { return :whole }
  first = read_depth(edit words, "a position")
  last = if words.accept("to") { read_depth(edit words, "the last position") } else { first }
  if last < first {
    fail Mistake { message: "the position nearer the top has to come first" }
  }

  :from_top(Group { above: first, count: last - first + 1 })
}

// shuffle [PACKET] [top|bottom larger,] top|bottom leads
//
// The two parts may be in either order. `out` is short for `top leads`, and `in` for
// `bottom leads`.
fn Reader.read_shuffle(edit self, edit words: Words) {
  claim if succeeds { nothing_was_refused() }

  is_named = peek_name(words) is not none
  source = @read_source(edit words, is_named)
  var larger: Half? = none, leader: Half? = none
  while words.peek() is not none {
    (half, role) = read_half(edit words)
    edit chosen = if role == :larger { larger } else { leader }
    if chosen is not none {
      fail Mistake { message: "say only once which half {role.verb}" }
    }

    chosen = half
  }

  shuffle = Shuffle { larger, leader: leader else fail words.expected(leader_form) }
  @perform(source, :shuffle(shuffle))
}

const leader_form = "`top leads`, `bottom leads`, `out` or `in`"

table Role | verb: Str {
  larger   | "is larger"
  leader   | "leads"
}

fn read_half(edit words: Words) -> (Half, Role) {
  if words.accept("out") { return (:top, :leader) }
  if words.accept("in") { return (:bottom, :leader) }
  half = Half.all.first_where(half => words.is_at(half.name))
    else fail words.expected("`top larger`, `bottom larger`, {leader_form}")

  words.skip()
  if words.accept("larger") { return (half, :larger) }
  if words.accept("leads") { return (half, :leader) }
  fail words.expected("`larger` or `leads`")
}

// deal COUNT|all [from PACKET] into PACKET... [turning each]
fn Reader.read_deal(edit self, edit words: Words) {
  claim if succeeds { nothing_was_refused() }

  (source, count) = @read_cards_taken(edit words)
  words.keyword("into")
  var piles = List<Packet>()
  for name in read_names(edit words) {
    invariant every pile in piles { is_on_table(@piles, pile) }

    piles.push(@destination_named(name))
  }

  is_turning = words.accept("turning")
  if is_turning { words.keyword("each") }
  words.end()
  @perform(source, :deal(Deal { count, piles, is_turning }))
}

// lift COUNT|all [from PACKET] onto PACKET
fn Reader.read_lift(edit self, edit words: Words) {
  claim if succeeds { nothing_was_refused() }

  (source, count) = @read_cards_taken(edit words)
  words.keyword("onto")
  onto = @destination_named(read_name(edit words))
  words.end()
  @perform(source, :lift(Transfer { onto, count }))
}

// gather PACKET... [onto PACKET]
fn Reader.read_gather(edit self, edit words: Words) {
  claim if succeeds { nothing_was_refused() }

  names = read_names(edit words)
  first = @packet_named(names[0])
  var piles: List<Packet> = [first.packet]
  for name in names[1..] { piles.push(@packet_named(name).packet) }
  onto = if words.accept("onto") { @destination_named(read_name(edit words)) } else { deck }
  words.end()
  gather(edit @routine, piles, onto) catch refusal { fail explain_move(refusal, first) }
}

// COUNT|all [from PACKET]
fn Reader.read_cards_taken(self, edit words: Words) -> (Named, Size) {
  count: Size? = if words.accept("all") { none } else { words.number("a number of cards or `all`") }
  source = @read_source_after(edit words, "from")
  (source, count else source.size)
}

fn Reader.perform(edit self, source: Named, take action: Action) {
  proved require source.packet != hand and not puts_cards_on(action, hand)
  proved require every packet: Packet {
    if puts_cards_on(action, packet) { is_on_table(@piles, packet) }
  }

  @routine.add(Move { packet: source.packet, action }) catch refusal {
    fail explain_move(refusal, source)
  }
}

spec fn puts_cards_on(action: Action, packet: Packet) -> Bool {
  match action {
    :cut(_) | :turn(_) | :shuffle(_) => false
    :deal(deal) => deal.piles.has(packet)
    :lift(lift) => lift.onto == packet
  }
}

fn explain_move(refusal: moves.Refusal, source: Named) -> Mistake {
  since = "{source.title} has {source.size.with_noun("card")}, so"
  message = match refusal {
    :too_few_cards => return source.too_few_cards()
    :halves_are_equal => "{since} its halves are equal, and neither is larger"
    :halves_are_unequal => "{since} one half is larger: say `top larger` or `bottom larger`"
    :smaller_half_leads =>
      "{since} the larger half has to lead, or two of its cards would end up together"
    :onto_itself => "cards can't go from {source.title} onto itself"
    :repeated_pile => "a pile is named twice"
    :no_piles => panic("a deal is read with at least one pile")
  }

  Mistake { message }
}
