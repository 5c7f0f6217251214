// The reveal: how the magician wants the cards to lie when the last move is done.
import ./moves { Packet, Placement }
import ./routine { Routine }

// A card that has to lie a certain way. If `card` is none, any card will do.
pub data Demand { card: Text?, placement: Placement }

pub type Ending {
  pub readonly demands: List<Demand> = [],
  positions: Set<(Packet, Size)> = Set(),
  cards: Set<Text> = Set(),
}
  claim every demand in @demands {
    @positions.has((demand.placement.packet, demand.placement.depth))
  }
  claim every demand in @demands {
    if demand.card is some(card) { @cards.has(card) }
  }
  claim every i in 0..@demands.size {
    every j in 0..i { not clash(@demands[i], @demands[j]) }
  }

pub spec fn clash(a: Demand, b: Demand) -> Bool {
  (a.placement.packet == b.placement.packet and a.placement.depth == b.placement.depth)
    or (a.card is not none and a.card == b.card)
}

// Whether each revealed position lies inside its packet, once the routine's moves are done.
pub spec fn fits(ending: Ending, routine: Routine) -> Bool {
  every demand in ending.demands {
    demand.placement.depth < routine.size_of(demand.placement.packet)
  }
}

pub type Clash = position_taken | card_taken

pub fn Ending.new() -> Ending { Ending {} }

pub fn Ending.has_position(self, packet: Packet, depth: Size) -> Bool {
  @positions.has((packet, depth))
}

// Adds a demand, unless an earlier one has the same position or names the same card.
pub fn Ending.add(edit self, take demand: Demand) {
  claim @demands == if succeeds { old @demands + [old demand] } else { old @demands }

  Placement { packet, depth, .. } = demand.placement
  if @has_position(packet, depth) { fail Clash.position_taken }
  if demand.card is some(card) {
    if @cards.has(card) { fail Clash.card_taken }
    @cards.add(card)
  }

  @positions.add((packet, depth))
  @demands.push(demand)
}
