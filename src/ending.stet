// The reveal: how the magician wants the cards to lie when the last move is done.
import ./moves { Packet, Placement }

// A card that has to lie a certain way. If `card` is none, any card will do.
pub data Demand { card: Text?, placement: Placement }

pub type Ending {
  pub readonly demands: List<Demand> = [],
  positions: Set<(Packet, Size)> = Set(),
  cards: Set<Text> = Set(),
}

pub type Clash = position_taken | card_taken

pub fn Ending.new() -> Ending { Ending {} }

pub fn Ending.has_position(self, packet: Packet, depth: Size) -> Bool {
  @positions.has((packet, depth))
}

// Adds a demand, unless an earlier one has the same position or names the same card.
pub fn Ending.add(edit self, take demand: Demand) {
  Placement { packet, depth, .. } = demand.placement
  if @has_position(packet, depth) { fail Clash.position_taken }
  if demand.card is some(card) {
    if @cards.has(card) { fail Clash.card_taken }
    @cards.add(card)
  }

  @positions.add((packet, depth))
  @demands.push(demand)
}
