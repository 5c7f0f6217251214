// A routine is a deck's size, and a list of moves that can all be done to it in turn.
part proofs/routine

import ./hands { Card }
import ./moves { Move, Placement, Spot, spot_of }
import ./packets { Packet, deck }

// A move, with the number of cards that its packet had beforehand.
pub data Step { move: Move, size: Size }

pub type Routine {
  pub readonly deck_size: Size,
  pub readonly steps: List<Step>,
  sizes: Map<Packet, Size>,  // A packet that isn't listed has no cards.
}
  claim is_rehearsed(@deck_size, @steps)
  claim every packet: Packet {
    (@sizes.get(packet) else 0) == size_after(@deck_size, @steps, packet)
  }
  // No packet has ever had more cards than the deck.
  claim every count in 0..=@steps.size {
    every packet: Packet {
      size_after(@deck_size, @steps[..count], packet) <= @deck_size
    }
  }
  // No move loses a card, or makes one.
  claim @sizes.values().sum() == @deck_size

// A packet's cards, from the top, once the hands have done the steps to the deck `start`.
pub spec fn performed(start: [Card], steps: [Step], packet: Packet) -> [Card] {
  last = steps.last() else return if packet == deck { start } else { [] }
  earlier = steps[..steps.size - 1]
  hands.after_move(
    last.move,
    packet,
    performed(start, earlier, packet),
    performed(start, earlier, last.move.packet),
  )
}

// Whether two placements, each in its own cards, hold the same card, and are either both right or
// both wrong about which way it faces.
pub spec fn is_same_card(
  cards: [Card],
  at: Placement,
  others: [Card],
  other_at: Placement,
) -> Bool {
  at.depth < cards.size
    and other_at.depth < others.size
    and moves.corresponds(cards[at.depth], at.facing, others[other_at.depth], other_at.facing)
}

pub fn Routine.new(deck_size: Size) -> Routine {
  Routine { deck_size, steps: [], sizes: Map.of_pairs([(deck, deck_size)]) }
}

// Returns how many cards a packet has after the moves so far.
pub fn Routine.size_of(self, packet: Packet) -> Size { @sizes.get(packet) else 0 }

pub proof fn size_is_true(routine: Routine, start: [Card], packet: Packet) {
  require start.size == routine.deck_size
  claim routine.size_of(packet) == performed(start, routine.steps, packet).size

  sizes_are_true(start, routine.steps, packet)
}

// Adds a move to the end, or fails with the reason why it can't be done.
pub fn Routine.add(edit self, take move: Move) {
  claim succeeds == hands.is_possible(old move, (old self).size_of(old move.packet))
  claim if succeeds {
    @steps == old @steps + [Step { move: old move, size: (old self).size_of(old move.packet) }]
  } else {
    @steps == old @steps
  }

  claim @deck_size == old @deck_size
  claim every packet: Packet {
    @size_of(packet)
      == (old self).size_of(packet) + if succeeds { moves.size_change(old move, packet) } else { 0 }
  }

  size = @size_of(move.packet)
  if move.refusal(size) is some(reason) { fail reason }
  @sizes[move.packet] = size - move.cards_taken()
  transfers = move.transfers()
  for at, transfer in transfers {
    invariant @sizes.values().sum() + transfers[at..].sum(left => left.count) == @deck_size
    invariant every packet: Packet {
      is_done = packet == move.packet or transfers[..at].any(done => done.onto == packet)
      (@sizes.get(packet) else 0)
        == (old self).size_of(packet) + if is_done { moves.size_change(move, packet) } else { 0 }
    }

    @sizes.get_or_insert(transfer.onto, 0) += transfer.count
  }

  @steps.push(Step { move, size })
}

// Returns how a card has to lie in the starting deck, for the moves to leave it lying as `end`.
pub fn Routine.trace_back(self, end: Placement) -> Placement {
  proved require end.depth < @size_of(end.packet)

  // Since the moves take the result to `end`, no other end is traced back to the same position.
  claim final_destination(@steps, spot_of(result)) == spot_of(end)
  claim result.packet == deck and result.depth < @deck_size
  claim every start: List<Card> {
    if start.size == @deck_size {
      is_same_card(start, result, performed(start, @steps, end.packet), end)
    }
  }

  var placement = end
  for at, step in reverse @steps {
    // The steps that have been undone would carry this placement forward to `end` again.
    invariant final_destination(@steps[at..], spot_of(placement)) == spot_of(end)
    invariant is_rehearsed(@deck_size, @steps[..at])
    invariant placement.depth < size_after(@deck_size, @steps[..at], placement.packet)
    invariant every start: List<Card> {
      if start.size == @deck_size {
        is_same_card(
          performed(start, @steps[..at], placement.packet),
          placement,
          performed(start, @steps, end.packet),
          end,
        )
      }
    }

    before = step.move.undo(step.size, placement)
    prove every start: List<Card> {
      if start.size == @deck_size {
        is_same_card(
          performed(start, @steps[..at], before.packet),
          before,
          performed(start, @steps[..at + 1], placement.packet),
          placement,
        )
      }
    } by {
      if start.size == @deck_size { one_step_back(start, @steps, at, placement, before) }
    }

    proof sizes_are_natural(@deck_size, @steps[..at], placement.packet)
    proof moves.undo_is_reversible(
      step.move,
      step.size,
      size_after(@deck_size, @steps[..at], placement.packet),
      placement,
      before,
    )
    placement = before
  }

  placement
}

// Returns how the moves so far leave a card that lay as `origin` in the starting deck. Stacking
// needs only `trace_back`. This is for saying where a card that clashes has got to.
pub fn Routine.follow(self, origin: Placement) -> Placement {
  proved require origin.packet == deck and origin.depth < @deck_size

  claim result.depth < @size_of(result.packet)
  claim every start: List<Card> {
    if start.size == @deck_size {
      is_same_card(start, origin, performed(start, @steps, result.packet), result)
    }
  }

  var placement = origin
  for at, step in @steps {
    invariant placement.depth < size_after(@deck_size, @steps[..at], placement.packet)

    // It's still the card that began at `origin`.
    invariant every start: List<Card> {
      if start.size == @deck_size {
        is_same_card(start, origin, performed(start, @steps[..at], placement.packet), placement)
      }
    }

    proof prefix_is_rehearsed(@deck_size, @steps, at + 1)
    prove size_after(@deck_size, @steps[..at + 1], placement.packet) <= @deck_size
    after = step.move.redo(step.size, placement)
    proof sizes_are_natural(@deck_size, @steps[..at], after.packet)
    prove every start: List<Card> {
      if start.size == @deck_size {
        is_same_card(
          performed(start, @steps[..at], placement.packet),
          placement,
          performed(start, @steps[..at + 1], after.packet),
          after,
        )
      }
    } by {
      if start.size == @deck_size { one_step_back(start, @steps, at, after, placement) }
    }

    placement = after
  }

  placement
}
