// A routine is a deck's size, and a list of moves that can all be done to it in turn.
import ./moves { Move, Packet, Placement, deck }

// A move, with the number of cards that its packet had beforehand.
pub data Step { move: Move, size: Size }

pub type Routine {
  pub readonly deck_size: Size,
  pub readonly steps: List<Step>,
  sizes: Map<Packet, Size>,  // A packet that isn't listed has no cards.
}

pub fn Routine.new(deck_size: Size) -> Routine {
  Routine { deck_size, steps: [], sizes: Map.of_pairs([(deck, deck_size)]) }
}

// Returns how many cards a packet has after the moves so far.
pub fn Routine.size_of(self, packet: Packet) -> Size { @sizes.get(packet) else 0 }

// Adds a move to the end, or fails with the reason why it can't be done.
pub fn Routine.add(edit self, take move: Move) {
  size = @size_of(move.packet)
  if move.refusal(size) is some(reason) { fail reason }
  for transfer in move.transfers() {
    @sizes[move.packet] = @size_of(move.packet) - transfer.count
    @sizes[transfer.onto] = @size_of(transfer.onto) + transfer.count
  }

  @steps.push(Step { move, size })
}

// Returns how a card has to lie in the starting deck, for the moves to leave it lying as `end`.
pub fn Routine.trace_back(self, end: Placement) -> Placement {
  require end.depth < @size_of(end.packet)

  var placement = end
  for step in reverse @steps { placement = step.move.undo(step.size, placement) }
  placement
}
