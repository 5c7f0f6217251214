// Answers a trick with the text that the magician stacks his deck from. The claim here carries the
// rules in NOTES.md from the stack to that text.
part proofs/starting_order

import ./by_card { listing_by_card, shows_by_card }
import ./by_position { listing_by_position, shows_by_position }
import ./cards { name_one_card }
import ./hands { Card }
import ./notation { Trick }
import ./reveals { gives_all, stack_gives_all }
import ./runs { Run, agrees, covers, is_in_order, lists_each_position, runs_of }
import ./stacking { Demand, is_revealed, meets }

// Whether a deck has what each line of the listing asks for.
spec fn is_stacked_as(start: [Card], runs: [Run]) -> Bool {
  every run in runs {
    if run.content is :card(name, facing) {
      every depth, card in start {
        if covers(run, depth) {
          card.is_face_up == (facing == :up) and (name is none or name_one_card(name, card.name))
        }
      }
    }
  }
}

spec fn gives_every_reveal(start: [Card], trick: Trick) -> Bool {
  gives_all(start, trick.routine.steps, trick.reveals.sights)
}

// Whether each card that's named has only one line, in any of its spellings, and that line has only
// one position.
spec fn names_each_card_once(runs: [Run]) -> Bool {
  every i, run in runs {
    if run.content is :card(some(name), _) {
      run.count == 1 and every j in 0..i {
        if runs[j].content is :card(other, _) { not name_one_card(name, other) }
      }
    }
  }
}

// Whether the listing can be followed, and the trick works for just those decks that follow it.
spec fn is_right(runs: [Run], trick: Trick) -> Bool {
  lists_each_position(runs, trick.routine.deck_size)
    and names_each_card_once(runs)
    and every start: List<Card> {
      if start.size == trick.routine.deck_size {
        is_stacked_as(start, runs) == gives_every_reveal(start, trick)
      }
    }
}

// Whether the text is a listing of the chosen kind that's right for the trick.
pub spec fn answers(text: [u8], trick: Trick, is_by_card: Bool) -> Bool {
  any runs: List<Run> {
    is_right(runs, trick)
      and if is_by_card { shows_by_card(text, runs) } else { shows_by_position(text, runs) }
  }
}

pub fn starting_order(trick: Trick, is_by_card: Bool = false) -> Text {
  claim terminates
  claim answers(result, trick, is_by_card)

  runs = runs_for(trick)
  if is_by_card { listing_by_card(runs) } else { listing_by_position(runs) }
}

fn runs_for(trick: Trick) -> List<Run> {
  claim is_right(result, trick)

  deck_size = trick.routine.deck_size
  demands = trick.reveals.stack.in_order()
  runs = runs_of(deck_size, demands)
  proof runs_repeat_no_card(runs, demands, deck_size)
  prove every start: List<Card> {
    if start.size == deck_size {
      is_stacked_as(start, runs) == gives_every_reveal(start, trick)
    }
  } by {
    // The runs ask for what the stack's demands do.
    runs_ask_what_is_demanded(runs, demands, start)

    // And the stack asks for what the reveals do.
    stack_gives_all(trick.reveals, trick.routine, start)
  }

  runs
}
