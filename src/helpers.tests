// What the tests of several files share. There's no test here.
import ./moves { Facing, Placement }
import ./notation { read_trick }
import ./packets { deck }
import ./stacking { Demand }
import ./starting_order { starting_order }

// Returns a trick's listing by position, or fails with the reason why it's refused.
pub fn printed_deck(trick: Str) -> Text { starting_order(read_trick(trick)) }

// Checks that a trick is refused at this line, which the refusal quotes.
pub fn expect_refused_at(number: Int, trick: Str) {
  expect printed_deck(trick) fails :bad_line(refused, quoted, _)
    and refused == number
    and quoted == trick.lines()[number - 1].trim()
}

// For a case that fits on one line, with semicolons between the trick's lines. Returns the cards to
// stack, as in "2 AS up, 3 any down", or the refused line's number and reason, as in "4: REASON".
pub fn outcome(lines: Str) -> Text {
  text = lines.replace("; ", "\n")
  trick = read_trick(text) catch rejection {
    :bad_line(number, _, reason) = rejection else return rejection.message()
    expect_refused_at(number, text)
    return "{number}: {reason}"
  }

  trick.reveals.stack.in_order()
    .map(each => "{each.placement.depth + 1} {each.card else "any"} {each.placement.facing.name}")
    .join(", ")
}

// A demand on the deck.
pub fn demand(card: Str?, depth: Size, facing: Facing) -> Demand {
  Demand { card, placement: Placement { packet: deck, depth, facing } }
}
