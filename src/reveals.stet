// The reveal: how the magician wants the cards to lie when the last move is done.
import ./cards { identity, name_one_card }
import ./moves { Facing, Packet, Placement }
import ./routine { Routine }

// A card that has to lie a certain way. If `card` is none, any card will do.
pub data Demand { card: Text?, placement: Placement }

// Each revealed card is kept in memory, and one short line can reveal all of a vast deck. This many
// take 0.7 GB, or 1.7 GB with the longest listing.
pub const max_revealed = 5_000_000

pub type Reveals {
  pub readonly demands: List<Demand> = [],
  positions: Set<(Packet, Size)> = Set(),
  cards: Set<Text> = Set(),    // Each card's identity, and not its name as it was written.
  rests: Set<Packet> = Set(),  // The packets that have had `the rest`, even if no card was left.
}
  claim @demands.size <= max_revealed
  // The two sets hold just what the demands have, so that a clash is quick to find.
  claim every demand in @demands {
    @positions.has((demand.placement.packet, demand.placement.depth))
  }
  claim every position in @positions { is_revealed(@demands, position.0, position.1) }
  claim every demand in @demands {
    if demand.card is some(name) { @cards.has(identity(name)) }
  }
  claim every card in @cards {
    any demand in @demands { demand.card is some(name) and identity(name) == card }
  }
  claim every i in 0..@demands.size {
    every j in 0..i { not clash(@demands[i], @demands[j]) }
  }

pub spec fn clash(a: Demand, b: Demand) -> Bool {
  (a.placement.packet == b.placement.packet and a.placement.depth == b.placement.depth)
    or name_one_card(a.card, b.card)
}

pub spec fn is_revealed(demands: [Demand], packet: Int, depth: Int) -> Bool {
  any demand in demands {
    demand.placement.packet == packet and demand.placement.depth == depth
  }
}

// Whether each revealed position lies inside its packet, once the routine's moves are done.
pub spec fn fits(reveals: Reveals, routine: Routine) -> Bool {
  every demand in reveals.demands {
    demand.placement.depth < routine.size_of(demand.placement.packet)
  }
}

pub type Repeat = position_taken | card_taken
pub data RestTaken {}
pub data TooManyCards {}

pub fn Reveals.new() -> Reveals { Reveals {} }

fn Reveals.has_position(self, packet: Packet, depth: Size) -> Bool {
  @positions.has((packet, depth))
}

// Adds a demand, unless an earlier one has the same position or names the same card, or there's no
// room for it.
pub fn Reveals.add(edit self, take demand: Demand) {
  claim (fails Repeat(_)) == any earlier in old @demands { clash(earlier, old demand) }
  claim if fails { (fails Repeat(_)) or @demands.size == max_revealed }
  claim @demands == if succeeds { old @demands + [old demand] } else { old @demands }
  claim @rests == old @rests

  Placement { packet, depth, .. } = demand.placement
  if @has_position(packet, depth) { fail Repeat.position_taken }
  card = demand.card.map(name => identity(name))
  if card is some(known) and @cards.has(known) { fail Repeat.card_taken }
  if @demands.size == max_revealed { fail TooManyCards {} }

  if card is some(known) { @cards.add(known) }
  @positions.add((packet, depth))
  @demands.push(demand)
}

// Demands a facing of each card in the packet that isn't revealed yet. A packet can have this
// only once, since a second time would ask for nothing.
pub fn Reveals.add_rest(edit self, routine: Routine, packet: Packet, facing: Facing) {
  // Nothing earlier changes, and the whole packet ends up revealed.
  claim (old @demands).is_prefix_of(@demands)
  claim if succeeds {
    every depth in 0..routine.size_of(packet) { is_revealed(@demands, packet, depth) }
  }

  // It's refused as a repeat exactly when it has been done to this packet before.
  claim (fails RestTaken) == (old @rests).has(packet)
  claim every other: Packet {
    @rests.has(other) == ((old @rests).has(other) or (succeeds and other == packet))
  }

  // Otherwise it fails only if the packet alone is too large, or there's no room for one of its
  // cards.
  claim if fails and not (fails RestTaken) and routine.size_of(packet) <= max_revealed {
    @demands.size == max_revealed
      and any depth in 0..routine.size_of(packet) { not is_revealed(@demands, packet, depth) }
  }

  // What's added asks for only the facing, of only that packet's cards. Since demands never clash,
  // it leaves out those that were revealed already.
  claim every demand in @demands[(old @demands).size..] {
    demand.card is none
      and demand.placement.facing == facing
      and demand.placement.packet == packet
      and demand.placement.depth < routine.size_of(packet)
  }

  if @rests.has(packet) { fail RestTaken {} }
  if routine.size_of(packet) > max_revealed { fail TooManyCards {} }
  for depth in 0..routine.size_of(packet) {
    if @has_position(packet, depth) { continue }
    if @demands.size == max_revealed { fail TooManyCards {} }
    @positions.add((packet, depth))
    @demands.push(Demand { card: none, placement: Placement { packet, depth, facing } })
  }

  @rests.add(packet)
}
