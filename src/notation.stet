// Reads a trick from its file, which has the deck's size, perhaps a list of piles, and then moves
// and reveals. README.md describes the notation.
part packet_names, read_moves, read_reveal

import ./cards { card_named }
import ./gathering { gather }
import ./moves { Action, Deal, Facing, Group, Half, Move, Placement, Shuffle, Transfer }
import ./packets { Packet, Piles, deck, hand, is_on_table }
import ./reveals { Repeat, Reveals, fits, max_revealed }
import ./routine { Routine }
import ./stacking { Clash, Demand }
import ./words { Mistake, Words }

pub type Trick { pub readonly routine: Routine, pub readonly reveals: Reveals }
  claim fits(@reveals, @routine)

// Why a trick is refused.
pub type Rejection = bad_line(number: Int, text: Text, reason: Text) | no_deck | no_reveal

pub fn Rejection.message(self) -> Text {
  match self {
    :bad_line(number, text, reason) => "line {number}, `{text}`: {reason}"
    :no_deck => "the trick is empty: begin with the deck's size, as in `deck 52`"
    :no_reveal => "nothing is revealed: end with a line such as `reveal AS face up`"
  }
}

// The trick so far.
type Reader { routine: Routine, reveals: Reveals, piles: Piles = Piles.new() }
  // The hand is empty between lines, so a gather neither leaves cards behind nor picks up strays.
  claim @routine.size_of(hand) == 0
  // No card is ever on a pile that isn't listed: only the deck and the piles that were made have
  // cards, and Piles makes none that isn't in the list.
  claim every packet: Packet {
    if not is_on_table(@piles, packet) { @routine.size_of(packet) == 0 }
  }

// Whether each move and each revealed card that was handed on so far was accepted.
spec fn nothing_was_refused() -> Bool {
  Routine.add never failed
    and gather never failed
    and Reveals.add never failed
    and Reveals.add_rest never failed
}

pub fn read_trick(text: Str) -> Trick {
  claim terminates

  // A move or a reveal that can't be done is never passed over.
  claim if succeeds { nothing_was_refused() }

  var started: Reader? = none
  for index, line in text.trim_prefix("\u{feff}").lines() {
    read_line(edit started, line, index + 1) catch Mistake { message } {
      fail Rejection.bad_line(index + 1, line.trim(), message)
    }
  }

  reader = take started else fail Rejection.no_deck
  if reader.reveals.count == 0 { fail Rejection.no_reveal }
  Trick { routine: reader.routine, reveals: reader.reveals }
}

fn read_line(edit started: Reader?, line: Str, number: Int) {
  proved require if started is some(reader) { fits(reader.reveals, reader.routine) }
  claim if started is some(reader) { fits(reader.reveals, reader.routine) }
  claim if succeeds { nothing_was_refused() }

  var words = Words.new(line)
  if words.peek() is none { return }
  if edit started is some(reader) {
    reader.read_statement(edit words, number)
  } else {
    size = read_deck_size(edit words)
    started = Reader { routine: Routine.new(size), reveals: Reveals.new(size) }
  }
}

// deck COUNT
fn read_deck_size(edit words: Words) -> Size {
  if not words.accept("deck") {
    fail words.expected("the deck's size first, as in `deck 52`")
  }

  size = words.number("the number of cards in the deck")
  words.end()
  if size == 0 { fail Mistake { message: "a deck needs at least one card" } }
  size
}

fn Reader.read_statement(edit self, edit words: Words, line: Int) {
  proved require fits(@reveals, @routine)
  claim fits(@reveals, @routine)

  // A list of piles stays as it is for the rest of the trick.
  claim if old @piles.listed is not none { identical(@piles.listed, old @piles.listed) }

  if words.accept("piles") { return @read_pile_list(edit words) }
  if words.accept("reveal") { return @read_reveal(edit words, line) }
  @read_move(edit words)
}

// Reads a position, which counts from 1 at the top, and returns how many cards are above it.
fn read_depth(edit words: Words, what: Str) -> Size {
  position = words.number(what)
  if position == 0 {
    fail Mistake { message: "positions count from 1, which is the top card" }
  }

  position - 1
}
