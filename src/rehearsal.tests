// Checks whole tricks against the slow model in rehearsal_model/, which sees only the trick's text
// and the printed deck. That folder holds no test of its own.
import ./helpers { expect_refused_at, printed_deck }
import ./notation { read_trick }
import ./rehearsal_model/mat { Amount, Card, Gesture, Mat, Pile, Side, Span }
import ./rehearsal_model/showing { Memory, Name, Place, Reveal, Sight, Suit }
import ./rehearsal_model/spelling { Style, facing }
import ./starting_order { starting_order }

// Expands the printed lines to one entry for each position, such as "free" or "AS face up".
fn entries(printed: Str) -> List<Text> {
  var entries = List<Text>()
  for line in printed.lines()[1..] {
    (positions, some(content)) = line.trim().cut_text("  ") else panic("no content")
    (first, last) = positions.cut('-')
    expect first.to_int() == entries.size + 1
    end = (last else first).to_int() else panic("no position")
    while entries.size < end { entries.push(content.cut_text(" (").0) }
  }

  entries
}

fn entry(name: Str, is_up: Bool) -> Text { "{name} {facing(is_up)}" }

// Writes the listing by card as the magician would: he searches the entries for each card in turn.
fn looked_up(entries: [Text]) -> Text {
  cards = entries.map(each => each.cut_text(" face "))
  var named = List<Int>()
  for suit in Suit.all {
    for rank in 1..=13 {
      name = Name.playing(rank, suit).printed()
      if cards.find_where(card => card.0 == name) is some(index) { named.push(index) }
    }
  }

  for index, card in cards {
    if card.0.starts_with("\"") { named.push(index) }
  }

  var text = "Starting order, by card:\n"
  for index in named {
    text.add("  {entries[index].replace(" face ", " at {index + 1}, face ")}\n")
  }

  var first = 1
  for index, each in entries {
    last = index + 1
    if entries.get(last) == each { continue }
    if each.strip_prefix("any card ") is some(face) {
      text.add("  any card at {first}{if last > first { "-{last}" } else { "" }}, {face}\n")
    }

    first = last + 1
  }

  text + match entries.count(each => each == "free") {
    0 => ""
    1 => "The other position is free.\n"
    count => "The other {count} positions are free.\n"
  }
}

// Checks the listing by position and the listing by card against the same entries.
fn expect_listings(text: Str, expected: [Text]) {
  trick = read_trick(text)
  expect entries(starting_order(trick)) == expected
  expect starting_order(trick, is_by_card: true) == looked_up(expected)
}

// A trick that's written down as the hands perform it.
type Rehearsal {
  mat: Mat,
  text: Text,
  reveals: List<Reveal> = [],   // in this phase
  shown: List<Sight> = [],      // in this phase
  memories: List<Memory> = [],  // from every phase
}

fn Rehearsal.new(start: [Card]) -> Rehearsal {
  Rehearsal { mat: Mat(start), text: "deck {start.size}\n" }
}

// Adds a move if the hands can do it. Otherwise the program has to refuse it by name.
fn Rehearsal.attempt(edit self, gesture: Gesture, style: Style) {
  line = style.move_line(gesture, @mat)
  var tried = copy @mat
  tried.perform(gesture) catch _ { return @expect_refusal(line) }
  @mat = tried
  @reveals.clear()
  @shown.clear()
  @text.add("{line}\n")
}

// The same, for a reveal. One that clashes has to be refused for the right reason.
fn Rehearsal.attempt_reveal(edit self, shown: Reveal, style: Style) {
  line = style.reveal_line(shown, @mat)
  if shown.repeats_a_rest(@reveals) { return @expect_refusal(line) }
  all = shown.added_to(@shown, @mat) catch _ { return @expect_refusal(line) }
  added = all[@shown.size..]
  if added.filter_map(sight => sight.clash(@memories, @mat)).first() is some(reason) {
    @expect_refusal(line)
    expect printed_deck(@text + line) fails :bad_line(_, _, given)
      and given.equals_no_case_ascii(reason)  // A style may write a pile in capitals.
    return
  }

  number = @text.lines().size + 1
  @memories.extend(added.map(sight => sight.remembered(@mat, number)))
  @shown = all
  @reveals.push(shown)
  @text.add("{line}\n")
}

fn Rehearsal.expect_refusal(self, line: Str) {
  expect_refused_at(@text.lines().size + 1, @text + line)
}

// Reveals some of the starting cards, wherever they've ended up. So the printed deck has to show
// just those cards, each as it lay at the start.
fn Rehearsal.expect_start(self, start: [Card], shown: [Card]) {
  expect entries(printed_deck(@text + @reveals_of(shown)))
    == start.map(card => if shown.has(card) { entry(card.name, card.is_up) } else { "free" })
}

// Returns the lines that reveal some of the starting cards, just as they lie now.
fn Rehearsal.reveals_of(self, shown: [Card]) -> Text {
  var text = ""
  for pile, cards in @mat.piles {
    for index, card in cards {
      if shown.any(each => each.name == card.name) {
        text.add("reveal {entry(card.name, card.is_up)} at {index + 1} of {pile}\n")
      }
    }
  }

  text
}

// This is enough for two packs and their jokers.
type DeckSize = Int where 1 <= it <= 120

test "the printed deck is the one that leads to the reveal" (
  size: DeckSize,
  moves: List<(Gesture, Style)>,
  is_up: [Bool; 120],
  is_hidden: [Bool; 120],
) {
  start = List.filled_by(size, index => Card { name: "\"{index}\"", is_up: is_up[index] })
  var rehearsal = Rehearsal(start)
  for (gesture, style) in moves { rehearsal.attempt(gesture, style) }

  var shown: List<Card> = [start[0]]  // A trick has to reveal something.
  for index in 1..size {
    if not is_hidden[index] { shown.push(start[index]) }
  }

  rehearsal.expect_start(start, shown)
}

fn numbered_cards(size: Int) -> List<Card> {
  List.filled_by(size, index => Card { name: "\"{index}\"", is_up: false })
}

// Leaves cards in the deck and pile a. Pile b is empty, and there's no pile c.
fn Rehearsal.with_piles(start: [Card]) -> Rehearsal {
  var rehearsal = Rehearsal(start)
  rehearsal.attempt(:lift(:deck, :exactly(5), :a), Style {})
  rehearsal.attempt(:lift(:deck, :exactly(0), :b), Style {})
  rehearsal
}

const edge_amounts: List<Amount> = [
  :exactly(0),
  :exactly(1),
  :ninths(4),
  :all_but(0),
  :one_too_many,
]

fn every_gesture(pile: Pile) -> List<Gesture> {
  var gestures: List<Gesture> = [:turn(pile, :whole)], counts: List<Amount?> = [none]
  for amount in edge_amounts {
    counts.push(amount)
    gestures.push(:cut(pile, amount))
    for span in [Span.top(amount), :bottom(amount), :one(amount), :between(:ninths(4), amount)] {
      gestures.push(:turn(pile, span))
    }
  }

  for leader in Side.all {
    gestures.push(:shuffle(pile, none, leader))
    for larger in Side.all { gestures.push(:shuffle(pile, larger, leader)) }
  }

  for onto in Pile.all {
    gestures.push(:gather([pile], onto))
    gestures.push(:gather([:a, :b, pile], onto))
    for count in counts {
      gestures.push(:lift(pile, count, onto))
      gestures.push(:deal(pile, count, [onto], false))
      gestures.push(:deal(pile, count, [:c, onto], true))
    }
  }

  gestures
}

const styles: List<Style> = [
  Style {},
  Style { names_deck: true, is_short: true, is_upper_case: true, separator: :tab },
  Style { is_leader_first: true, separator: :comma, has_comment: true },
]

// Drawn moves are often impossible, so this makes sure that each form is also done.
test "each form of each move, at the edges of each kind of packet" {
  start = numbered_cards(each(52, 53))
  pile = each(Pile.all)
  style = each(styles)
  for gesture in every_gesture(pile) {
    var rehearsal = Rehearsal.with_piles(start)
    rehearsal.attempt(gesture, style)
    rehearsal.expect_start(start, start)
  }
}

// Lists the piles, does the moves that the hands then can, and reveals every card.
fn expect_list_only_limits(start: [Card], listed: [Pile], moves: [(Gesture, Style)]) {
  var rehearsal = Rehearsal(start)
  list = "{(moves.first()?.1 else Style {}).piles_line(listed)}\n"
  rehearsal.text.add(list)
  rehearsal.mat.allowed = copy listed
  for (gesture, style) in moves { rehearsal.attempt(gesture, style) }
  rehearsal.expect_start(start, start)

  // The same moves print the same deck without the list.
  rehearsal.text = rehearsal.text.replace(list, "")
  rehearsal.expect_start(start, start)
}

const pile_lists: List<List<Pile>> = [[:a], [:b], [:c, :a], [:b, :a], [:c, :b, :a]]

test "a list of piles refuses moves onto any other, and never changes the deck" (
  size: DeckSize,
  moves: List<(Gesture, Style)>,
) {
  expect_list_only_limits(numbered_cards(size), each(pile_lists), moves)
}

test "each form of each move, under each list of piles" {
  listed = each(pile_lists)
  style = each(styles)
  for gesture in every_gesture(each(Pile.all)) {
    moves = [(Gesture.lift(:deck, :exactly(5), :a), style), (gesture, style)]
    expect_list_only_limits(numbered_cards(12), listed, moves)
  }
}

// Each card that's shown has to be printed where it lay in `start`, which was all face down, and
// every other position has to be free.
fn Rehearsal.expect_shown(self, start: [Card]) {
  var expected = start.map(_ => copy "free")
  for seen in @memories {
    origin = start.find_where(each => each.name == seen.tag) else panic("a card appeared")
    if expected[origin] == "free" or seen.name != :any_card {
      expected[origin] = entry(seen.name.printed(), seen.began_up)
    }
  }

  if @memories.is_empty() {
    expect printed_deck(@text) fails :no_reveal
  } else {
    expect_listings(@text, expected)
  }
}

test "any reveal is refused by name, or printed where its cards began" (
  size: DeckSize,
  moves: List<(Gesture, Style)>,
  reveals: List<(Reveal, Style)>,
) {
  start = numbered_cards(size)
  var rehearsal = Rehearsal.with_piles(start)
  for (gesture, style) in moves { rehearsal.attempt(gesture, style) }
  for (shown, style) in reveals { rehearsal.attempt_reveal(shown, style) }
  rehearsal.expect_shown(start)
}

fn every_reveal(pile: Pile, is_up: Bool) -> List<Reveal> {
  var reveals: List<Reveal> = [:rest(pile, is_up)]
  var places: List<Place> = [:unstated, :top, :bottom, :at(:all_but(1))]
  for amount in edge_amounts { places.push(:at(amount)) }
  for place in places {
    reveals.push(:row(pile, [:playing(10, :h)], is_up, place))
    reveals.push(:row(pile, [:quoted(1), :any_card], is_up, place))
  }

  reveals
}

test "each form of reveal, followed by each other in the same packet or another" {
  start = numbered_cards(12)
  var moved = Rehearsal.with_piles(start)
  moved.attempt(:turn(:deck, :top(:exactly(3))), Style {})
  style = each(styles)
  for first in every_reveal(each(Pile.deck, :a), true) {
    for second in Pile.all.flat_map(pile => every_reveal(pile, false)) {
      var rehearsal = copy moved
      rehearsal.attempt_reveal(first, style)
      rehearsal.attempt_reveal(second, style)
      rehearsal.expect_shown(start)
    }
  }
}

// A row fills pile a, so there the first `the rest` may have no card left.
test "the rest of each packet is accepted just once, whatever comes between" {
  start = numbered_cards(12)
  lines: List<Reveal> = [
    :rest(:deck, true),
    :rest(:deck, false),
    :rest(:a, true),
    :rest(:a, false),
    :row(:a, [:quoted(1), :any_card], true, :top),
  ]

  var rehearsal = Rehearsal(start)
  rehearsal.attempt(:lift(:deck, :exactly(2), :a), Style {})
  for style in styles { rehearsal.attempt_reveal(each(lines), style) }
  rehearsal.expect_shown(start)
}

test "a whole pack is revealed, in a deck of a thousand cards" {
  start = numbered_cards(1001)
  var rehearsal = Rehearsal(start)
  style = each(styles)
  rehearsal.attempt(:shuffle(:deck, :bottom, :bottom), style)
  rehearsal.attempt(:deal(:deck, :ninths(8), [:a, :b, :c], true), style)
  rehearsal.attempt(:gather([:c, :deck], :a), style)
  for rank in 1..=13 {
    four = Suit.all.map(suit => Name.playing(rank, suit))
    pile: Pile = if rank <= 8 { :a } else { :b }
    rehearsal.attempt_reveal(:row(pile, four, true, :at(:ninths(1 + rank % 8))), style)
  }

  expect rehearsal.shown.size == 52
  rehearsal.attempt_reveal(:rest(:b, false), style)
  rehearsal.expect_shown(start)
}

// A name is dropped if it's been drawn already, and none leaves its position free.
test "any mix of cards is listed by card as it is by position" (
  drawn: [(Name, Bool)?; 120],
  size: DeckSize,
) {
  var text = "deck {size + 1}\nreveal any face up\n", names = List<Name>()
  var expected: List<Text> = [entry("any card", true)]
  for card in drawn[..size] {
    if card is some((name, is_up)) and (name == :any_card or not names.has(name)) {
      names.push(name)
      expected.push(entry(name.printed(), is_up))
      written = name.printed().replace("any card", "any")
      text.add("reveal {entry(written, is_up)} at {expected.size}\n")
    } else {
      expected.push("free")
    }
  }

  expect_listings(text, expected)
}

type Line = move(Gesture) | show(Reveal)
type SmallSize = Int where 6 <= it <= 12

// The deck is small, so that the phases often show the same cards.
test "reveals between moves are merged, or refused with the reason for the clash" (
  size: SmallSize,
  lines: List<(Line, Style)>,
) {
  start = numbered_cards(size)
  var rehearsal = Rehearsal.with_piles(start)
  rehearsal.attempt_reveal(:row(:a, [:quoted(0), :any_card, :quoted(1)], true, :top), Style {})
  for (line, style) in lines {
    match line {
      :move(gesture) => rehearsal.attempt(gesture, style)
      :show(shown) => rehearsal.attempt_reveal(shown, style)
    }
  }

  rehearsal.expect_shown(start)
}

test "each form of each move between two phases, with each reason for a clash" {
  start = numbered_cards(each(8, 9))
  var first = Rehearsal.with_piles(start)
  first.attempt_reveal(:row(:deck, [:quoted(0), :any_card, :quoted(1)], true, :top), Style {})
  first.attempt_reveal(:row(:a, [:quoted(2), :quoted(3)], false, :at(:exactly(2))), Style {})
  first.attempt_reveal(:rest(:a, true), Style {})
  for gesture in every_gesture(each(Pile.deck, :a)) {
    for pile in Pile.all {
      var rehearsal = copy first
      rehearsal.attempt(gesture, Style {})
      for number in 0..=4 {
        rehearsal.attempt_reveal(:row(pile, [:quoted(number)], true, :top), Style {})
      }

      rehearsal.attempt_reveal(:rest(pile, false), Style {})
      rehearsal.expect_shown(start)
    }
  }
}

// This doesn't use the rules for clashes. The reveals are what one real deck shows.
test "reveals that a real deck gives are never refused, and that deck is printed" (
  size: DeckSize,
  phases: List<(Gesture, Style, [u8; 4])>,
  is_up: [Bool; 120],
) {
  start = List.filled_by(size, index => Card { name: "\"{index}\"", is_up: is_up[index] })
  var rehearsal = Rehearsal(start), shown: List<Card> = [start[0]]
  rehearsal.text.add(rehearsal.reveals_of(shown))
  for (gesture, style, picks) in phases {
    length = rehearsal.text.size
    rehearsal.attempt(gesture, style)
    if rehearsal.text.size == length { rehearsal.text.add("gather deck\n") }  // Ends the phase.
    cards = picks.map(pick => start[Int(pick) % size])
    rehearsal.text.add(rehearsal.reveals_of(cards))
    shown.extend(cards)
  }

  rehearsal.text.add("gather deck\n")
  rehearsal.expect_start(start, shown)
}

const every_form = """
  deck 21  # a comment
  cut 4
  turn over 2 to 5
  shuffle top larger, top leads
  deal 12 into A B C turning each
  lift all from A onto D
  turn over bottom 2 of D
  shuffle B in
  gather B deck D
  reveal AS any "joker" face up at bottom of C
  reveal the rest face down
  cut 1 of C
  reveal AS face up at 1 of C
  turn over
  """

// Changes one byte of a valid trick, or cuts the trick short there.
test "a damaged trick is refused or gets a listing, and never panics" (
  position: u16,
  new_byte: u8?,
) {
  expect entries(printed_deck(every_form)).size == 21
  var bytes = copy every_form.bytes
  index = Int(position) % bytes.size
  if new_byte is some(byte) { bytes[index] = byte } else { bytes.truncate(index) }
  _ = printed_deck(bytes.utf8_lossy()) catch _ { return }
}
