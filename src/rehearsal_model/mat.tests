// A pair of hands that move one card at a time. They're written from the spec and README.md, and
// share no code with the program.

pub data Card { name: Text, is_up: Bool }

pub type Pile = deck | a | b | c
pub type Piles = List<Pile> where it.size <= 4
pub type Side = top | bottom
pub type Digit = Int where 0 <= it <= 9

// A count or a position. Most depend on the packet's size, so that they reach all of a large one.
pub type Amount = exactly(Digit) | ninths(Digit) | all_but(Digit) | one_too_many

pub fn Amount.among(self, size: Int) -> Int {
  match self {
    :exactly(count) => count
    :ninths(ninths) => size * ninths / 9
    :all_but(count) => max(size - count, 0)
    :one_too_many => size + 1
  }
}

// Some cards that lie together.
pub type Span = whole | top(Amount) | bottom(Amount) | one(Amount) | between(Amount, Amount)

// A count of none means all of the pile.
pub type Gesture =
  | cut(Pile, Amount)
  | turn(Pile, Span)
  | shuffle(Pile, larger: Side?, leader: Side)
  | deal(Pile, count: Amount?, piles: Piles, is_turning: Bool)
  | lift(Pile, count: Amount?, onto: Pile)
  | gather(piles: Piles, onto: Pile)

// Each pile is listed from the top. Only the deck and the allowed piles may be put down.
pub data Mat { piles: Map<Pile, List<Card>>, allowed: List<Pile> = [:a, :b, :c] }
pub data Impossible {}

pub fn Mat.new(cards: [Card]) -> Mat { Mat { piles: Map.of_pairs([(Pile.deck, copy cards)]) } }

pub fn Mat.size(self, pile: Pile) -> Int { @piles.get(pile)?.size else 0 }

// Takes cards from the top of a pile, which has to have some.
fn Mat.pick_up(edit self, pile: Pile, amount: Amount?) -> List<Card> {
  count = amount?.among(@size(pile)) else @size(pile)
  if @size(pile) == 0 or @size(pile) < count { fail Impossible {} }
  List.filled_by(count, _ => @piles.get_or_insert(pile, []).remove(0))
}

fn Mat.put_down(edit self, pile: Pile, cards: [Card]) {
  if pile != :deck and not @allowed.has(pile) { fail Impossible {} }
  edit below = @piles.get_or_insert(pile, [])
  for card in reverse cards { below.insert(0, card) }
}

fn turned(card: Card) -> Card { Card { ..card, is_up: not card.is_up } }

fn are_different(piles: [Pile]) -> Bool { piles.all(pile => piles.count(p => p == pile) == 1) }

pub fn Mat.perform(edit self, gesture: Gesture) {
  match gesture {
    :cut(pile, count) => {
      cards = @pick_up(pile, count)
      @piles.get_or_insert(pile, []).append(cards)
    }
    :turn(pile, span) => {
      cards = @pick_up(pile, none)
      (first, last) = span.positions(cards.size)
      if first < 1 or last > cards.size { fail Impossible {} }
      group = cards[first - 1..last].reversed().map(turned)
      @put_down(pile, cards[..first - 1] + group + cards[last..])
    }
    :shuffle(pile, larger, leader) => {
      cards = @pick_up(pile, none)
      @put_down(pile, weave(cards, larger, leader))
    }
    :deal(pile, count, piles, is_turning) => {
      if piles.is_empty() or not are_different(piles + [pile]) { fail Impossible {} }
      for onto in piles { @put_down(onto, []) }
      for index, card in @pick_up(pile, count) {
        @put_down(piles[index % piles.size], [if is_turning { turned(card) } else { card }])
      }
    }
    :lift(pile, count, onto) => {
      if pile == onto { fail Impossible {} }
      cards = @pick_up(pile, count)
      @put_down(onto, cards)
    }
    :gather(piles, onto) => {
      if piles.is_empty() or not are_different(piles) { fail Impossible {} }
      var cards = List<Card>()
      for pile in piles {
        edit held = @piles.get(pile) else fail Impossible {}
        cards.append(replace(edit held, []))
      }

      @put_down(onto, cards)
    }
  }
}

// Returns the first and last positions, counting from 1, in a packet of `size` cards.
fn Span.positions(self, size: Int) -> (Int, Int) {
  match self {
    :whole => (1, size)
    :top(count) => (1, count.among(size))
    :bottom(count) => (size - count.among(size) + 1, size)
    :one(position) => (position.among(size), position.among(size))
    :between(first, last) => {
      if last.among(size) < first.among(size) { fail Impossible {} }
      (first.among(size), last.among(size))
    }
  }
}

// Splits the cards as described, and takes from each half in strict rotation until none is left.
fn weave(cards: [Card], larger: Side?, leader: Side) -> List<Card> {
  excess = match larger {
    none => 0
    some(:top) => 1
    some(:bottom) => -1
  }

  splits = List.filled_by(cards.size + 1, n => n)
  split = splits.first_where(n => n - (cards.size - n) == excess) else fail Impossible {}
  var top = copy cards[..split], bottom = copy cards[split..], woven = List<Card>()
  var is_tops_turn = leader == :top
  while woven.size < cards.size {
    edit half = if is_tops_turn { top } else { bottom }
    if half.is_empty() { fail Impossible {} }
    woven.push(half.remove(0))
    is_tops_turn = not is_tops_turn
  }

  woven
}
