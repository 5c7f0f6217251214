// Checks whole tricks against a pair of hands that move one card at a time. The hands are written
// from the spec and README.md, and see only the trick's text and the printed deck.
import ./listing { listing }
import ./notation { read_trick }
import ./planner { plan }

data Card { name: Text, is_up: Bool }

type Pile = deck | a | b | c
type Count = Int where 0 <= it <= 9
type Side = top | bottom

type Gesture =
  | cut(Pile, Count)
  | turn(Pile, first: Count, more: Count)
  | shuffle(Pile, larger: Side?, leader: Side)
  | deal(Pile, Count, piles: List<Pile>, is_turning: Bool)
  | lift(Pile, Count, onto: Pile)
  | gather(piles: List<Pile>, onto: Pile)

fn names(piles: [Pile]) -> Text { piles.map(pile => pile.name).join(" ") }

fn Gesture.line(self) -> Text {
  match self {
    :cut(pile, count) => "cut {count} of {pile}"
    :turn(pile, first, more) => "turn over {first} to {first + more} of {pile}"
    :shuffle(pile, none, leader) => "shuffle {pile} {leader} leads"
    :shuffle(pile, some(larger), leader) => "shuffle {pile} {larger} larger, {leader} leads"
    :deal(pile, count, piles, is_turning) =>
      "deal {count} from {pile} into {names(piles)} {if is_turning { "turning each" } else { "" }}"
    :lift(pile, count, onto) => "lift {count} from {pile} onto {onto}"
    :gather(piles, onto) => "gather {names(piles)} onto {onto}"
  }
}

// Each pile is listed from the top.
type Mat { piles: Map<Pile, List<Card>> }
type Impossible {}

fn Mat.new(cards: [Card]) -> Mat { Mat { piles: Map.of_pairs([(Pile.deck, copy cards)]) } }

fn Mat.size(self, pile: Pile) -> Int { @piles.get(pile)?.size else 0 }

// Takes cards from the top of a pile, which has to have some.
fn Mat.pick_up(edit self, pile: Pile, count: Int) -> List<Card> {
  if @size(pile) == 0 or @size(pile) < count { fail Impossible {} }
  List.filled_by(count, _ => @piles.get_or_insert(pile, []).remove(0))
}

fn Mat.put_down(edit self, pile: Pile, cards: [Card]) {
  edit below = @piles.get_or_insert(pile, [])
  for card in reverse cards { below.insert(0, card) }
}

fn turned(card: Card) -> Card { Card { ..card, is_up: not card.is_up } }

fn are_different(piles: [Pile]) -> Bool { piles.all(pile => piles.count(p => p == pile) == 1) }

fn Mat.perform(edit self, gesture: Gesture) {
  match gesture {
    :cut(pile, count) => {
      cards = @pick_up(pile, count)
      @piles.get_or_insert(pile, []).append(cards)
    }
    :turn(pile, first, more) => {
      if first == 0 { fail Impossible {} }
      above = @pick_up(pile, first - 1)
      group = @pick_up(pile, more + 1)
      @put_down(pile, above + group.reversed().map(turned))
    }
    :shuffle(pile, larger, leader) => {
      cards = @pick_up(pile, @size(pile))
      @put_down(pile, weave(cards, larger, leader))
    }
    :deal(pile, count, piles, is_turning) => {
      if piles.is_empty() or not are_different(piles + [pile]) { fail Impossible {} }
      for onto in piles { @put_down(onto, []) }
      for index, card in @pick_up(pile, count) {
        @put_down(piles[index % piles.size], [if is_turning { turned(card) } else { card }])
      }
    }
    :lift(pile, count, onto) => {
      if pile == onto { fail Impossible {} }
      cards = @pick_up(pile, count)
      @put_down(onto, cards)
    }
    :gather(piles, onto) => {
      if piles.is_empty() or not are_different(piles) { fail Impossible {} }
      var cards = List<Card>()
      for pile in piles {
        edit held = @piles.get(pile) else fail Impossible {}
        cards.append(replace(edit held, []))
      }

      @put_down(onto, cards)
    }
  }
}

// Splits the cards as described, and takes from each half in strict rotation until none is left.
fn weave(cards: [Card], larger: Side?, leader: Side) -> List<Card> {
  excess = match larger {
    none => 0
    some(:top) => 1
    some(:bottom) => -1
  }

  splits = List.filled_by(cards.size + 1, n => n)
  split = splits.first_where(n => n - (cards.size - n) == excess) else fail Impossible {}
  var top = copy cards[..split], bottom = copy cards[split..], woven = List<Card>()
  var is_tops_turn = leader == :top
  while woven.size < cards.size {
    edit half = if is_tops_turn { top } else { bottom }
    if half.is_empty() { fail Impossible {} }
    woven.push(half.remove(0))
    is_tops_turn = not is_tops_turn
  }

  woven
}

fn printed_deck(text: Str) -> Text {
  trick = read_trick(text)
  listing(trick.routine.deck_size, plan(trick.routine, trick.ending))
}

// Expands the printed lines to one entry for each position, such as "free" or "AS face up".
fn entries(printed: Str) -> List<Text> {
  var entries = List<Text>()
  for line in printed.lines()[1..] {
    (positions, some(content)) = line.trim().cut_text("  ") else panic("no content")
    (first, last) = positions.cut('-')
    expect first.to_int() == entries.size + 1
    end = (last else first).to_int() else panic("no position")
    while entries.size < end { entries.push(content.cut_text(" (").0) }
  }

  entries
}

fn Card.entry(self) -> Text { "{@name} face {if @is_up { "up" } else { "down" }}" }

type DeckSize = Int where 1 <= it <= 24

// The hands start with a deck of their own. The trick reveals some of what they end up with, and
// so the printed deck has to show just those cards, each as it lay at the start.
test "the printed deck is the one that leads to the reveal" (
  size: DeckSize,
  gestures: List<Gesture>,
  is_up: [Bool; 24],
  is_hidden: [Bool; 24],
) {
  start = List.filled_by(size, index => Card { name: "\"{index}\"", is_up: is_up[index] })
  var mat = Mat(start), text = "deck {size}\n"
  for gesture in gestures {
    var tried = copy mat
    tried.perform(gesture) catch _ {
      expect printed_deck(text + gesture.line()) fails rejection
        and rejection is :bad_line(number, line, _)
        and number == text.lines().size + 1
        and line == gesture.line().trim()
      continue
    }

    mat = tried
    text.add("{gesture.line()}\n")
  }

  var shown: List<Card> = [start[0]]  // A trick has to reveal something.
  for index in 1..size {
    if not is_hidden[index] { shown.push(start[index]) }
  }

  for pile, cards in mat.piles {
    for index, card in cards {
      if shown.any(each => each.name == card.name) {
        text.add("reveal {card.entry()} at {index + 1} of {pile}\n")
      }
    }
  }

  expect entries(printed_deck(text))
    == start.map(card => if shown.has(card) { card.entry() } else { "free" })
}

const every_form = """
  deck 21  # a comment
  cut 4
  turn over 2 to 5
  shuffle top larger, top leads
  deal 12 into A B C turning each
  lift all from A onto D
  turn over bottom 2 of D
  shuffle B in
  gather B deck D
  reveal AS any "joker" face up at bottom of C
  reveal the rest face down
  """

// Changes one byte of a valid trick, or cuts the trick short there.
test "a damaged trick is refused or planned, and never panics" (position: u16, new_byte: u8?) {
  expect entries(printed_deck(every_form)).size == 21
  var bytes = copy every_form.bytes
  index = Int(position) % bytes.size
  if new_byte is some(byte) { bytes[index] = byte } else { bytes.truncate(index) }
  _ = printed_deck(bytes.utf8_lossy()) catch _ { return }
}
