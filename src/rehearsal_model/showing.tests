// What the lines of a reveal ask of the cards on the mat. It's written from README.md, and shares
// no code with the program.
import ./mat { Amount, Digit, Impossible, Mat, Pile }

pub type Rank = Int where 1 <= it <= 13
pub type Suit = c | d | h | s
pub type Name = any_card | playing(Rank, Suit) | quoted(Digit)
pub type Names = List<Name> where it.size <= 4
pub type Place = unstated | top | bottom | at(Amount)

pub type Reveal = row(Pile, names: Names, is_up: Bool, place: Place) | rest(Pile, is_up: Bool)

// Returns the name as the listing should print it.
pub fn Name.printed(self) -> Text {
  match self {
    :any_card => "any card"
    :playing(rank, suit) => {
      ranks = "A 2 3 4 5 6 7 8 9 10 J Q K".words().list()
      "{ranks[rank - 1]}{suit.name.upper_ascii()}"
    }
    :quoted(number) => "\"Joker-{number}\""
  }
}

// A card that the audience is to see. Its index counts from 0 at the top of its pile.
pub data Sight { pile: Pile, index: Int, name: Name, is_up: Bool }

// Whether this line and an earlier one are both for the rest of one pile, whichever way they face.
pub fn Reveal.repeats_a_rest(self, earlier: [Reveal]) -> Bool {
  self is :rest(pile, _) and earlier.any(line => line is :rest(other, _) and other == pile)
}

// Returns all that a phase shows once one more line is added.
pub fn Reveal.added_to(self, earlier: [Sight], mat: Mat) -> List<Sight> {
  var all = copy earlier
  match self {
    :row(pile, names, is_up, place) => {
      size = mat.size(pile)
      first = match place {
        :unstated | :top => 0
        :bottom => size - names.size
        :at(position) => position.among(size) - 1
      }

      if names.is_empty() or first < 0 or first + names.size > size { fail Impossible {} }
      for offset, name in names {
        if has_position(all, pile, first + offset) { fail Impossible {} }
        if name != :any_card and all.any(shown => shown.name == name) { fail Impossible {} }
        all.push(Sight { pile, index: first + offset, name, is_up })
      }
    }
    :rest(pile, is_up) => {
      if mat.size(pile) == 0 { fail Impossible {} }
      for index in 0..mat.size(pile) {
        if not has_position(earlier, pile, index) {
          all.push(Sight { pile, index, name: :any_card, is_up })
        }
      }
    }
  }

  all
}

fn has_position(all: [Sight], pile: Pile, index: Int) -> Bool {
  all.any(shown => shown.pile == pile and shown.index == index)
}

// A card that a line has shown, in any phase. Every card on the mat began face down, and is told
// apart by its `tag`. `began_up` is how this line needs it to begin instead.
pub data Memory { tag: Text, name: Name, began_up: Bool, line: Int }

pub fn Sight.remembered(self, mat: Mat, line: Int) -> Memory {
  card = mat.piles[@pile][@index]
  Memory { tag: card.name, name: @name, began_up: @is_up != card.is_up, line }
}

// Returns why this can't be shown after those, or none if it can.
pub fn Sight.clash(self, memories: [Memory], mat: Mat) -> Text? {
  card = mat.piles[@pile][@index]
  here = position(@pile, @index)
  if @name != :any_card {
    if memories.first_where(seen => seen.name == @name) is some(seen) and seen.tag != card.name {
      return "{@name.printed()}, from line {seen.line}, is now at {whereabouts(seen.tag, mat)}"
    }

    named = memories.first_where(seen => seen.tag == card.name and seen.name != :any_card)
    if named is some(seen) and seen.name != @name {
      return "{here} holds {seen.name.printed()}, from line {seen.line}"
    }
  }

  first = try memories.first_where(seen => seen.tag == card.name)
  is_up = first.began_up != card.is_up
  if is_up == @is_up { return none }
  "{here} is face {if is_up { "up" } else { "down" }}, from line {first.line}"
}

fn whereabouts(tag: Str, mat: Mat) -> Text {
  for pile, cards in mat.piles {
    if cards.find_where(card => card.name == tag) is some(index) { return position(pile, index) }
  }

  panic("a card vanished")
}

fn position(pile: Pile, index: Int) -> Text {
  "position {index + 1} of {if pile == :deck { "the deck" } else { "pile {pile}" }}"
}
