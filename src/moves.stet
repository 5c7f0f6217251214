// The moves, and how to follow one card backward through each of them.
//
// A move is undone by arithmetic on a card's position, so no packet is ever laid out in memory.

// Packets are numbered. The trick starts with every card in the deck.
pub type Packet = Size
pub const deck: Packet = 0

pub type Facing = up | down

pub table flipped(facing: Facing) -> Facing {
  :up   => :down
  :down => :up
}

// Where a card is, and which way it faces. Its depth is the number of cards above it.
pub data Placement { packet: Packet, depth: Size, facing: Facing }

// Something that's done to one packet.
pub data Move { packet: Packet, action: Action }

pub type Action =
  | cut(Size)    // Moves that many cards from the top to the bottom.
  | turn(Group)  // Turns the group over where it lies.
  | shuffle(Shuffle)

// Some cards that lie together in a packet, with `above` cards on top of them.
pub data Group { above: Size, count: Size }

pub type Half = top | bottom

// A perfect shuffle. The leading half's top card ends up on top. `larger` is none if the halves
// are meant to be equal.
pub data Shuffle { larger: Half?, leader: Half }

// Why a move can't be done.
pub type Refusal = too_few_cards | halves_are_equal | halves_are_unequal | smaller_half_leads

// Returns why the move can't be done to a packet of `size` cards, or none if it can.
pub fn Move.refusal(self, size: Size) -> Refusal? {
  needed = match @action {
    :cut(count) => count
    :turn(group) => group.above + group.count
    :shuffle(shuffle) => return shuffle.refusal(size)
  }

  if needed > size { :too_few_cards } else { none }
}

fn Shuffle.refusal(self, size: Size) -> Refusal? {
  is_odd = size % 2 == 1
  larger = @larger else return if is_odd { :halves_are_unequal } else { none }
  if not is_odd { return :halves_are_equal }
  if larger != @leader { :smaller_half_leads } else { none }
}

// Returns how a card lay before the move, given how it lies after it. `size` is the number of
// cards that the move's own packet had beforehand.
pub fn Move.undo(self, size: Size, after: Placement) -> Placement {
  if after.packet != @packet { return after }
  match @action {
    :cut(count) => Placement { ..after, depth: depth_before_cut(count, size, after.depth) }
    :turn(group) => undo_turn(group, after)
    :shuffle(shuffle) => Placement { ..after, depth: shuffle.depth_before(size, after.depth) }
  }
}

fn depth_before_cut(count: Size, size: Size, depth: Size) -> Size {
  kept = size - count
  if depth < kept { depth + count } else { depth - kept }
}

fn undo_turn(group: Group, after: Placement) -> Placement {
  offset = after.depth - group.above
  if offset < 0 or offset >= group.count { return after }
  Placement {
    ..after,
    depth: group.above + group.count - 1 - offset,
    facing: flipped(after.facing),
  }
}

fn Shuffle.depth_before(self, size: Size, depth: Size) -> Size {
  top_size = if @larger == :top { size - size / 2 } else { size / 2 }
  is_from_leader = depth % 2 == 0
  is_from_top = is_from_leader == (@leader == :top)
  if is_from_top { depth / 2 } else { top_size + depth / 2 }
}
