// The moves, and how to follow one card backward or forward through each of them.
//
// A move is undone by arithmetic on a card's position, so no packet is ever laid out in memory.
part proofs/moves

import ./hands { Card }
import ./packets { Packet }

pub type Facing = up | down

pub table flipped(facing: Facing) -> Facing {
  :up   => :down
  :down => :up
}

// Where a card is, and which way it faces. Its depth is the number of cards above it.
pub data Placement { packet: Packet, depth: Size, facing: Facing }

// Something that's done to one packet.
pub data Move { packet: Packet, action: Action }

pub type Action =
  | cut(Size)    // Moves that many cards from the top to the bottom.
  | turn(Group)  // Turns the group over where it lies.
  | shuffle(Shuffle)
  | deal(Deal)
  | lift(Transfer)  // Moves the top cards as a block, which keeps their order.

// Some cards that lie together in a packet, with `above` cards on top of them.
pub data Group { above: Size, count: Size }

pub type Half = top | bottom

// A perfect shuffle. The leading half's top card ends up on top. `larger` is none if the halves
// are meant to be equal.
pub data Shuffle { larger: Half?, leader: Half }

// Cards go one at a time from the top of the packet onto each of the piles in rotation. If
// `is_turning`, each card is turned over as it's dealt.
pub data Deal { count: Size, piles: List<Packet>, is_turning: Bool }

// Some cards that go from a move's own packet to the top of another.
pub data Transfer { onto: Packet, count: Size }

// Why a move can't be done.
pub type Refusal =
  | too_few_cards
  | halves_are_equal
  | halves_are_unequal
  | smaller_half_leads
  | no_piles
  | onto_itself
  | repeated_pile

// Returns why the move can't be done to a packet of `size` cards, or none if it can.
pub fn Move.refusal(self, size: Size) -> Refusal? {
  claim (result is none) == hands.is_possible(self, size)

  needed = match @action {
    :cut(count) => count
    :turn(group) => group.above + group.count
    :shuffle(shuffle) => return shuffle.refusal(size)
    :deal(deal) => {
      if deal.piles.is_empty() { return :no_piles }
      if deal.piles.has(@packet) { return :onto_itself }
      if has_repeat(deal.piles) { return :repeated_pile }
      deal.count
    }
    :lift(lift) => {
      if lift.onto == @packet { return :onto_itself }
      lift.count
    }
  }

  if needed > size { :too_few_cards } else { none }
}

fn Shuffle.refusal(self, size: Size) -> Refusal? {
  is_odd = size % 2 == 1
  larger = @larger else return if is_odd { :halves_are_unequal } else { none }
  if not is_odd { return :halves_are_equal }
  if larger != @leader { :smaller_half_leads } else { none }
}

pub fn has_repeat(packets: [Packet]) -> Bool {
  claim result == not hands.are_different(packets)

  var seen = Set<Packet>()
  for at, packet in packets {
    invariant every other: Packet { seen.has(other) == packets[..at].has(other) }

    if seen.has(packet) { return true }
    seen.add(packet)
  }

  false
}

// Returns how many cards leave the move's own packet.
pub fn Move.cards_taken(self) -> Size {
  match @action {
    :cut(_) | :turn(_) | :shuffle(_) => 0
    :deal(deal) => deal.count
    :lift(lift) => lift.count
  }
}

// Returns where those cards go.
pub fn Move.transfers(self) -> List<Transfer> {
  proved require if @action is :deal(deal) { deal.piles.size > 0 }
  claim result.sum(transfer => transfer.count) == @cards_taken() by {
    if @action is :deal(deal) { shares_add_up(deal.count, result, result.size) }
  }

  match @action {
    :cut(_) | :turn(_) | :shuffle(_) => []
    :lift(lift) => [lift]
    :deal(deal) => List.filled_by(deal.piles.size, seat => {
      Transfer { onto: deal.piles[seat], count: deal.share(seat) }
    })
  }
}

// Returns how many cards are dealt to a pile. Its seat is its index in `piles`.
fn Deal.share(self, seat: Size) -> Size {
  proved require seat < @piles.size

  full_rounds = @count / @piles.size
  if seat < @count % @piles.size { full_rounds + 1 } else { full_rounds }
}

// Returns how a card lay before the move, given how it lies after it. `size` is the number of
// cards that the move's own packet had beforehand.
pub fn Move.undo(self, size: Size, after: Placement) -> Placement {
  proved require hands.is_possible(self, size)
  proved require if after.packet == @packet { after.depth < size - cards_given(self) }

  match @action {
    :deal(deal) => deal.undo(@packet, after)
    :lift(lift) => undo_lift(lift, @packet, after)
    _ if after.packet != @packet => after
    :cut(count) => Placement { ..after, depth: depth_before_cut(count, size, after.depth) }
    :turn(group) => undo_turn(group, after)
    :shuffle(shuffle) => Placement { ..after, depth: shuffle.depth_before(size, after.depth) }
  }
}

fn depth_before_cut(count: Size, size: Size, depth: Size) -> Size {
  proved require count <= size, depth < size

  kept = size - count
  if depth < kept { depth + count } else { depth - kept }
}

fn undo_turn(group: Group, after: Placement) -> Placement {
  proved require group.above + group.count <= 1 << 56

  offset = after.depth - group.above
  if offset < 0 or offset >= group.count { return after }
  Placement {
    ..after,
    depth: group.above + group.count - 1 - offset,
    facing: flipped(after.facing),
  }
}

fn Shuffle.depth_before(self, size: Size, depth: Size) -> Size {
  is_from_leader = depth % 2 == 0
  is_from_top = is_from_leader == (@leader == :top)

  // Choosing just the offset lets this compile with no branch, which traces cards twice as fast.
  top_size = @top_size(size)
  depth / 2 + if is_from_top { 0 } else { top_size }
}

fn Shuffle.top_size(self, size: Size) -> Size {
  if @larger == :top { size - size / 2 } else { size / 2 }
}

fn Deal.undo(self, source: Packet, after: Placement) -> Placement {
  proved require if after.packet == source { after.depth + @count < 1 << 56 }

  if after.packet == source { return Placement { ..after, depth: after.depth + @count } }
  seat = @piles.find(after.packet) else return after
  share = @share(seat)
  if after.depth >= share { return Placement { ..after, depth: after.depth - share } }

  round = share - 1 - after.depth  // The pile's top card came in the last round that reached it.
  facing = if @is_turning { flipped(after.facing) } else { after.facing }
  Placement { packet: source, depth: round * @piles.size + seat, facing }
}

fn undo_lift(lift: Transfer, source: Packet, after: Placement) -> Placement {
  proved require if after.packet == source { after.depth + lift.count < 1 << 56 }

  if after.packet == source {
    return Placement { ..after, depth: after.depth + lift.count }
  }

  if after.packet != lift.onto { return after }
  if after.depth < lift.count { return Placement { ..after, packet: source } }
  Placement { ..after, depth: after.depth - lift.count }
}

// Returns how a card lies after the move, given how it lay before it. `size` is as for `undo`.
pub fn Move.redo(self, size: Size, before: Placement) -> Placement {
  proved require hands.is_possible(self, size)
  proved require if before.packet == @packet {
    before.depth < size
  } else {
    before.depth + cards_received(self, before.packet) < 1 << 56
  }

  claim if result.packet == @packet {
    result.depth < size - cards_given(self)
  } else if result.packet == before.packet {
    result.depth == before.depth + cards_received(self, before.packet)
  } else {
    result.depth < cards_received(self, result.packet)
  }

  claim @undo(size, result) == before

  match @action {
    :deal(deal) => deal.redo(@packet, before)
    :lift(lift) => redo_lift(lift, @packet, before)
    _ if before.packet != @packet => before
    // A cut is undone by cutting the other cards, and a turn by turning again.
    :cut(count) => Placement { ..before, depth: depth_before_cut(size - count, size, before.depth) }
    :turn(group) => undo_turn(group, before)
    :shuffle(shuffle) => Placement { ..before, depth: shuffle.depth_after(size, before.depth) }
  }
}

fn Shuffle.depth_after(self, size: Size, depth: Size) -> Size {
  proved require hands.can_interleave(self, size), depth < size

  is_from_top = depth < @top_size(size)
  depth_in_half = if is_from_top { depth } else { depth - @top_size(size) }
  if is_from_top == (@leader == :top) { 2 * depth_in_half } else { 2 * depth_in_half + 1 }
}

fn Deal.redo(self, source: Packet, before: Placement) -> Placement {
  proved require @piles.size > 0
  proved require if @piles.find(before.packet) is some(seat) {
    before.depth + @share(seat) < 1 << 56
  }

  if before.packet != source {
    seat = @piles.find(before.packet) else return before
    return Placement { ..before, depth: before.depth + @share(seat) }
  }

  if before.depth >= @count { return Placement { ..before, depth: before.depth - @count } }
  round = before.depth / @piles.size
  seat = before.depth % @piles.size
  facing = if @is_turning { flipped(before.facing) } else { before.facing }
  Placement { packet: @piles[seat], depth: @share(seat) - 1 - round, facing }
}

fn redo_lift(lift: Transfer, source: Packet, before: Placement) -> Placement {
  proved require if before.packet == lift.onto { before.depth + lift.count < 1 << 56 }

  if before.packet == lift.onto {
    return Placement { ..before, depth: before.depth + lift.count }
  }

  if before.packet != source { return before }
  if before.depth < lift.count { return Placement { ..before, packet: lift.onto } }
  Placement { ..before, depth: before.depth - lift.count }
}
