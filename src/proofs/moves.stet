// Why undoing a move finds the card that the hands would have moved there.
part of moves

// How many of the first `count` cards go to a seat, among `seats`.
pub spec fn share_of(count: Int, seats: Int, seat: Int) -> Int {
  if seats <= 0 { return 0 }
  count / seats + if seat < count % seats { 1 } else { 0 }
}

// How many cards a move adds to a packet other than its own.
pub spec fn cards_received(move: Move, packet: Int) -> Int {
  match move.action {
    :deal(deal) if deal.piles.find_where(pile => pile == packet) is some(seat) =>
      share_of(deal.count, deal.piles.size, seat)
    :lift(lift) if lift.onto == packet => lift.count
    else => 0
  }
}

pub spec fn cards_given(move: Move) -> Int {
  match move.action {
    :deal(deal) => deal.count
    :lift(lift) => lift.count
    else => 0
  }
}

pub spec fn size_change(move: Move, packet: Packet) -> Int {
  if packet == move.packet { -cards_given(move) } else { cards_received(move, packet) }
}

proof fn interleaved_at(leader: [Card], other: [Card], depth: Int) {
  require other.size <= leader.size <= other.size + 1, 0 <= depth < leader.size + other.size
  decreases depth
  claim hands.interleaved(leader, other)[depth]
    == if depth % 2 == 0 { leader[depth / 2] } else { other[depth / 2] }

  if depth > 0 { interleaved_at(other, leader[1..], depth - 1) }
}

proof fn dealt_size(deal: Deal, seat: Int, cards: [Card]) {
  require hands.are_different(deal.piles), 0 <= seat < deal.piles.size
  claim hands.dealt_to(deal.piles[seat], deal, cards).size
    == share_of(cards.size, deal.piles.size, seat)

  if cards.size > 0 { dealt_size(deal, seat, cards[..cards.size - 1]) }
}

proof fn nothing_dealt(pile: Packet, deal: Deal, cards: [Card]) {
  require not deal.piles.has(pile)
  claim hands.dealt_to(pile, deal, cards).size == 0
}

// The card at `depth` in a seat's pile is the one that was dealt from depth `from`.
proof fn dealt_at(deal: Deal, seat: Int, cards: [Card], depth: Int, from: Int) {
  require hands.are_different(deal.piles), 0 <= seat < deal.piles.size
  require 0 <= depth < share_of(cards.size, deal.piles.size, seat)
  require from == (share_of(cards.size, deal.piles.size, seat) - 1 - depth) * deal.piles.size + seat
  claim 0 <= from < cards.size
  claim depth < hands.dealt_to(deal.piles[seat], deal, cards).size
  claim hands.dealt_to(deal.piles[seat], deal, cards)[depth]
    == if deal.is_turning { hands.turned(cards[from]) } else { cards[from] }

  last = cards.size - 1
  if last % deal.piles.size != seat {
    dealt_at(deal, seat, cards[..last], depth, from)
  } else if depth > 0 {
    dealt_at(deal, seat, cards[..last], depth - 1, from)
  }
}

pub proof fn sizes_after_move(move: Move, packet: Packet, own: [Card], source: [Card]) {
  require hands.is_possible(move, source.size), if packet == move.packet { own == source }
  claim hands.after_move(move, packet, own, source).size == own.size + size_change(move, packet)

  if move.action is :deal(deal) {
    if deal.piles.find(packet) is some(seat) {
      dealt_size(deal, seat, source[..deal.count])
    } else {
      nothing_dealt(packet, deal, source[..deal.count])
    }
  }
}

// Whether `a` and `b` are the same card, and either both or neither face as they're said to.
pub spec fn corresponds(a: Card, a_facing: Facing, b: Card, b_facing: Facing) -> Bool {
  a.name == b.name and (a.is_face_up == (a_facing == :up)) == (b.is_face_up == (b_facing == :up))
}

// `own` and `source` are the cards that `after`'s packet and the move's packet had beforehand.
pub proof fn undo_finds_the_card(
  move: Move,
  size: Size,
  after: Placement,
  before: Placement,
  own: [Card],
  source: [Card],
) {
  require size == source.size,
    hands.is_possible(move, size),
    if after.packet == move.packet { own == source }
  require after.depth < own.size + size_change(move, after.packet)
  require before == move.undo(size, after)

  spec earlier = if before.packet == move.packet { source } else { own }
  spec later = hands.after_move(move, after.packet, own, source)
  claim before.packet == move.packet or before.packet == after.packet
  claim before.depth < earlier.size and after.depth < later.size
  claim corresponds(earlier[before.depth], before.facing, later[after.depth], after.facing)

  sizes_after_move(move, after.packet, own, source)
  if move.action is :shuffle(shuffle) and after.packet == move.packet {
    split = hands.top_half_size(shuffle, size)
    if shuffle.leader == :top {
      interleaved_at(source[..split], source[split..], after.depth)
    } else {
      interleaved_at(source[split..], source[..split], after.depth)
    }
  }

  if move.action is :deal(deal) and deal.piles.find(after.packet) is some(seat) {
    share = share_of(deal.count, deal.piles.size, seat)
    if after.depth < share {
      dealt_at(
        deal,
        seat,
        source[..deal.count],
        after.depth,
        (share - 1 - after.depth) * deal.piles.size + seat,
      )
    }
  }
}

pub proof fn undo_is_reversible(
  move: Move,
  size: Size,
  own_size: Int,
  after: Placement,
  before: Placement,
) {
  require hands.is_possible(move, size), if after.packet == move.packet { own_size == size }
  require after.depth < own_size + size_change(move, after.packet), own_size >= 0
  require before == move.undo(size, after)
  claim before.packet == move.packet or before.packet == after.packet
  claim before.depth < if before.packet == move.packet { size } else { own_size }
  claim destination(move, size, spot_of(before)) == spot_of(after)
}

// A placement without its facing.
pub spec data Spot { packet: Int, depth: Int }

pub spec fn spot_of(placement: Placement) -> Spot {
  Spot { packet: placement.packet, depth: placement.depth }
}

// Where a move sends a card. It's the inverse of `undo`, which is why no two cards are ever traced
// back to one position. Only claims use this, and the code goes forward by `Move.redo`.
pub spec fn destination(move: Move, size: Int, from: Spot) -> Spot {
  depth = from.depth
  if from.packet != move.packet {
    return Spot { ..from, depth: depth + cards_received(move, from.packet) }
  }

  match move.action {
    :cut(count) => Spot {
      ..from,
      depth: if depth < count { depth + size - count } else { depth - count },
    }
    :turn(group) if group.above <= depth < group.above + group.count => Spot {
      ..from,
      depth: 2 * group.above + group.count - 1 - depth,
    }
    :shuffle(shuffle) => {
      split = hands.top_half_size(shuffle, size)
      lag = if (depth < split) == (shuffle.leader == :top) { 0 } else { 1 }
      Spot { ..from, depth: 2 * (if depth < split { depth } else { depth - split }) + lag }
    }
    :deal(deal) if 0 <= depth < deal.count and deal.piles.size > 0 => {
      seats = deal.piles.size
      Spot {
        packet: deal.piles[depth % seats],
        depth: share_of(deal.count, seats, depth % seats) - 1 - depth / seats,
      }
    }
    :lift(lift) if depth < lift.count => Spot { packet: lift.onto, depth }
    else => Spot { ..from, depth: depth - cards_given(move) }
  }
}

// The first `seats` piles of a deal get a card in each full round, and some get one more.
proof fn shares_add_up(count: Int, transfers: [Transfer], seats: Int) {
  require count >= 0, 0 <= seats <= transfers.size, transfers.size > 0
  require every seat, transfer in transfers {
    transfer.count == share_of(count, transfers.size, seat)
  }

  claim transfers[..seats].sum(transfer => transfer.count)
    == seats * (count / transfers.size) + min(seats, count % transfers.size)

  if seats > 0 { shares_add_up(count, transfers, seats - 1) }
}
