// Gathers piles, as a series of lifts.
import ./hands { Card }
import ./moves { Move, Refusal, Transfer }
import ./packets { Packet, hand }
import ./routine { Routine, Step, performed, size_is_true }

// The cards of some piles once the steps are done, stacked with the first pile on top.
pub spec fn stacked(start: [Card], steps: [Step], piles: [Packet]) -> [Card] {
  first = piles.first() else return []
  performed(start, steps, first) + stacked(start, steps, piles[1..])
}

// Adds the moves that stack the piles, and put them on top of `onto`.
pub fn gather(edit routine: Routine, piles: [Packet], onto: Packet) {
  proved require routine.size_of(hand) == 0, not piles.has(hand), onto != hand

  claim succeeds == hands.are_different(piles)
  claim if fails { routine.steps == old routine.steps }
  claim if succeeds { routine.steps.size > old routine.steps.size }
  claim (old routine.steps).is_prefix_of(routine.steps)
  claim routine.size_of(hand) == 0 and routine.deck_size == old routine.deck_size
  claim every packet: Packet {
    if packet != onto { routine.size_of(packet) <= (old routine).size_of(packet) }
  }

  // The piles are emptied, their cards end up on `onto`, and every other card stays where it was.
  claim if succeeds {
    every start: List<Card> {
      every packet: Packet {
        if start.size == routine.deck_size {
          performed(start, routine.steps, packet)
            == (if packet == onto { stacked(start, old routine.steps, piles) } else { [] })
              + (if piles.has(packet) { [] } else { performed(start, old routine.steps, packet) })
        }
      }
    }
  }

  if moves.has_repeat(piles) { fail Refusal.repeated_pile }

  // The hand really has no cards.
  prove every start: List<Card> {
    if start.size == routine.deck_size { performed(start, routine.steps, hand).size == 0 }
  } by {
    size_is_true(routine, start, hand)
  }

  // The last pile is picked up first, so that the first ends up on top.
  for at, pile in reverse piles {
    invariant routine.deck_size == old routine.deck_size
    invariant (old routine.steps).is_prefix_of(routine.steps)
    invariant every packet: Packet {
      if packet != hand { routine.size_of(packet) <= (old routine).size_of(packet) }
    }

    invariant every start: List<Card> {
      every packet: Packet {
        if start.size == routine.deck_size {
          performed(start, routine.steps, packet)
            == if packet == hand {
              stacked(start, old routine.steps, piles[at..])
            } else if piles[at..].has(packet) {
              []
            } else {
              performed(start, old routine.steps, packet)
            }
        }
      }
    }

    lift_all(edit routine, pile, hand)
  }

  lift_all(edit routine, hand, onto)
}

fn lift_all(edit routine: Routine, from: Packet, onto: Packet) {
  proved require from != onto
  claim succeeds
  claim (old routine.steps).is_prefix_of(routine.steps)
    and routine.steps.size > old routine.steps.size
  claim routine.size_of(from) == 0 and routine.deck_size == old routine.deck_size
  claim every packet: Packet {
    if packet != onto { routine.size_of(packet) <= (old routine).size_of(packet) }
  }

  claim every start: List<Card> {
    every packet: Packet {
      if start.size == routine.deck_size {
        performed(start, routine.steps, packet)
          == if packet == from {
            []
          } else if packet == onto {
            performed(start, old routine.steps, from) + performed(start, old routine.steps, onto)
          } else {
            performed(start, old routine.steps, packet)
          }
      }
    }
  }

  // A lift of a packet's size takes all of them.
  prove every start: List<Card> {
    if start.size == routine.deck_size {
      performed(start, routine.steps, from).size == routine.size_of(from)
    }
  } by {
    size_is_true(routine, start, from)
  }

  routine.add(Move { packet: from, action: :lift(Transfer { onto, count: routine.size_of(from) }) })
}
