// What the moves do to real cards, performed forward as the spec describes them. The claims are
// stated in these terms, so this shares the moves' types with the program but none of its code.
import ./moves { Deal, Move, Shuffle }
import ./packets { Packet }

pub data Card { name: Text, is_face_up: Bool }

// Whether a move can be done to a packet of `size` cards.
pub spec fn is_possible(move: Move, size: Int) -> Bool {
  match move.action {
    :cut(count) => count <= size
    :turn(group) => group.above + group.count <= size
    :shuffle(shuffle) => can_interleave(shuffle, size)
    :deal(deal) => deal.count <= size
      and deal.piles.size > 0
      and not deal.piles.has(move.packet)
      and are_different(deal.piles)
    :lift(lift) => lift.count <= size and lift.onto != move.packet
  }
}

pub spec fn are_different(piles: [Packet]) -> Bool {
  every i in 0..piles.size {
    every j in 0..i { piles[i] != piles[j] }
  }
}

// How many more cards the top half has than the bottom half.
pub spec fn excess(shuffle: Shuffle) -> Int {
  match shuffle.larger {
    none => 0
    some(:top) => 1
    some(:bottom) => -1
  }
}

pub spec fn top_half_size(shuffle: Shuffle, size: Int) -> Int { (size + excess(shuffle)) / 2 }

// The packet has to split as described. Then for the halves to alternate all the way down, the
// leader needs as many cards as the other half, or one more.
pub spec fn can_interleave(shuffle: Shuffle, size: Int) -> Bool {
  top = top_half_size(shuffle, size)
  bottom = size - top
  lead = if shuffle.leader == :top { top - bottom } else { bottom - top }
  top >= 0 and bottom >= 0 and top - bottom == excess(shuffle) and (lead == 0 or lead == 1)
}

pub spec fn turned(card: Card) -> Card { Card { ..card, is_face_up: not card.is_face_up } }

pub spec fn turned_over(cards: [Card]) -> [Card] { cards.reversed().map(card => turned(card)) }

pub spec fn interleaved(leader: [Card], other: [Card]) -> [Card] {
  decreases leader.size + other.size
  claim result.size == leader.size + other.size

  if leader.size == 0 { other } else { [leader[0]] + interleaved(other, leader[1..]) }
}

// The cards that land on one pile, from its top, when `cards` are dealt one at a time.
pub spec fn dealt_to(pile: Packet, deal: Deal, cards: [Card]) -> [Card] {
  if cards.size == 0 or deal.piles.size == 0 { return [] }
  last = cards.size - 1
  below = dealt_to(pile, deal, cards[..last])
  if deal.piles[last % deal.piles.size] != pile { return below }
  [if deal.is_turning { turned(cards[last]) } else { cards[last] }] + below
}

// A packet's cards after a move, from the top. Before it, they were `own`, and the move's own
// packet had `source`.
pub spec fn after_move(move: Move, packet: Packet, own: [Card], source: [Card]) -> [Card] {
  if not is_possible(move, source.size) { return own }
  if packet != move.packet {
    return match move.action {
      :deal(deal) => dealt_to(packet, deal, source[..deal.count]) + own
      :lift(lift) if lift.onto == packet => source[..lift.count] + own
      else => own
    }
  }

  match move.action {
    :cut(count) => source[count..] + source[..count]
    :turn(group) => {
      end = group.above + group.count
      source[..group.above] + turned_over(source[group.above..end]) + source[end..]
    }
    :shuffle(shuffle) => {
      split = top_half_size(shuffle, source.size)
      top = source[..split]
      bottom = source[split..]
      if shuffle.leader == :top { interleaved(top, bottom) } else { interleaved(bottom, top) }
    }
    :deal(deal) => source[deal.count..]
    :lift(lift) => source[lift.count..]
  }
}
