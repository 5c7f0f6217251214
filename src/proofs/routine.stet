// Carries the facts about one move through a whole routine.
part of routine

spec fn size_after(deck_size: Int, steps: [Step], packet: Packet) -> Int {
  last = steps.last() else return if packet == deck { deck_size } else { 0 }
  size_after(deck_size, steps[..steps.size - 1], packet) + moves.size_change(last.move, packet)
}

// Whether each step has its packet's true size, and can be done.
spec fn is_rehearsed(deck_size: Int, steps: [Step]) -> Bool {
  last = steps.last() else return true
  earlier = steps[..steps.size - 1]
  is_rehearsed(deck_size, earlier)
    and last.size == size_after(deck_size, earlier, last.move.packet)
    and hands.is_possible(last.move, last.size)
}

proof fn prefix_is_rehearsed(deck_size: Size, steps: [Step], count: Int) {
  require is_rehearsed(deck_size, steps), 0 <= count <= steps.size
  claim is_rehearsed(deck_size, steps[..count])

  if count < steps.size {
    prefix_is_rehearsed(deck_size, steps[..steps.size - 1], count)
  }
}

proof fn sizes_are_natural(deck_size: Size, steps: [Step], packet: Packet) {
  require is_rehearsed(deck_size, steps)
  claim size_after(deck_size, steps, packet) >= 0
}

proof fn sizes_are_true(start: [Card], steps: [Step], packet: Packet) {
  require is_rehearsed(start.size, steps)
  claim performed(start, steps, packet).size == size_after(start.size, steps, packet)

  if steps.last() is some(last) {
    earlier = steps[..steps.size - 1]
    sizes_are_true(start, earlier, packet)
    sizes_are_true(start, earlier, last.move.packet)
    moves.sizes_after_move(
      last.move,
      packet,
      performed(start, earlier, packet),
      performed(start, earlier, last.move.packet),
    )
  }
}

proof fn one_step_back(start: [Card], steps: [Step], at: Int, after: Placement, before: Placement) {
  require 0 <= at < steps.size, is_rehearsed(start.size, steps[..at + 1])
  require after.depth < size_after(start.size, steps[..at + 1], after.packet)
  require before == steps[at].move.undo(steps[at].size, after)
  claim is_same_card(
    performed(start, steps[..at], before.packet),
    before,
    performed(start, steps[..at + 1], after.packet),
    after,
  )

  step = steps[at]
  sizes_are_true(start, steps[..at], after.packet)
  moves.undo_finds_the_card(
    step.move,
    step.size,
    after,
    before,
    performed(start, steps[..at], after.packet),
    performed(start, steps[..at], step.move.packet),
  )
}

// Where the steps send a card. It's here only so that `trace_back` can claim to be one-to-one.
// `Routine.follow` also goes forward, but it's code, which finds a card for a clash's message. The
// two share nothing, so that a slip in the code can't change what the claim means.
pub spec fn final_destination(steps: [Step], from: Spot) -> Spot {
  first = steps.first() else return from
  final_destination(steps[1..], moves.destination(first.move, first.size, from))
}
