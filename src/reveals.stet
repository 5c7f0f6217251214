// The reveals: how the magician wants the cards to lie in each phase of the routine.
//
// A phase is known by its moment, which is how many of the routine's steps come before it. Each
// card is traced back to the starting deck as soon as it's revealed, so that a clash is found at
// its own line.
import ./cards { identity, name_one_card }
import ./hands { Card }
import ./moves { Facing, Packet, Placement }
import ./routine { Routine, Step, performed }
import ./stacking { Clash, Demand, Stack, has_twice, lies_within, meets, satisfies }

// A demand on the table as it is at one moment.
pub data Sight { moment: Size, demand: Demand }

// Each revealed card is kept in memory, and one short line can reveal all of a vast deck. This many
// take 0.7 GB, or 1.7 GB with the longest listing.
pub const max_revealed = 5_000_000

pub type Reveals {
  pub readonly stack: Stack = Stack.new(),
  pub readonly count: Size = 0,

  // The latest phase. `positions` leaves out those that `the rest` covers.
  moment: Size = 0,
  positions: Set<(Packet, Size)> = Set(),
  rests: Set<Packet> = Set(),  // The packets that have had `the rest`, even if no card was left.

  // All that has been revealed, and the routine as far as the latest phase.
  pub readonly sights: ProofOnly<List<Sight>> = proof_only([]),
  deck_size: Size,
  steps: ProofOnly<List<Step>> = proof_only([]),
}
  claim @count == @sights.size and @count <= max_revealed
  claim @moment == @steps.size and every sight in @sights { sight.moment <= @moment }
  // The stack asks for exactly those decks that give every reveal.
  claim every start: List<Card> {
    if start.size == @deck_size {
      satisfies(start, @stack) == gives_all(start, @steps, @sights)
    }
  }
  claim lies_within(@stack, @deck_size)

// Whether the steps, done to the deck `start`, give each sight at its moment.
pub spec fn gives_all(start: [Card], steps: [Step], sights: [Sight]) -> Bool {
  every sight in sights {
    sight.moment <= steps.size
      and meets(
        performed(start, steps[..sight.moment], sight.demand.placement.packet),
        sight.demand,
      )
  }
}

// Whether the reveals were made as this routine was built up.
pub spec fn fits(reveals: Reveals, routine: Routine) -> Bool {
  reveals.deck_size == routine.deck_size and reveals.steps.is_prefix_of(routine.steps)
}

pub type Repeat = position_taken | card_taken
pub data RestTaken {}
pub data TooManyCards {}

// A clash with an earlier phase, and the revealed card that it was found at.
pub data ClashAt { placement: Placement, clash: Clash }

pub fn Reveals.new(deck_size: Size) -> Reveals { Reveals { deck_size } }

// Starts a new phase if the routine has had a move since the last reveal.
fn Reveals.catch_up(edit self, routine: Routine) {
  if @moment == routine.steps.size { return }
  @moment = routine.steps.size
  @steps = proof_only(routine.steps)
  @positions = Set()
  @rests = Set()
}

// Adds a demand on the table as the routine has left it, unless this phase has its position or its
// card already, or there's no room for it, or it clashes with an earlier phase.
pub fn Reveals.add(edit self, routine: Routine, take demand: Demand, line: Int) {
  @catch_up(routine)
  Placement { packet, depth, .. } = demand.placement
  if @rests.has(packet) or @positions.has((packet, depth)) { fail Repeat.position_taken }
  known_as = demand.card.map(name => identity(name))
  if known_as is some(card) and @stack.last_named(card) == @moment { fail Repeat.card_taken }
  @merge(routine, demand, known_as, line)
  @positions.add((packet, depth))
}

// Demands a facing of each card in the packet that this phase hasn't revealed yet. A packet can
// have this only once in a phase, since a second time would ask for nothing.
pub fn Reveals.add_rest(edit self, routine: Routine, packet: Packet, facing: Facing, line: Int) {
  @catch_up(routine)
  if @rests.has(packet) { fail RestTaken {} }
  if routine.size_of(packet) > max_revealed { fail TooManyCards {} }
  @rests.add(packet)
  for depth in 0..routine.size_of(packet) {
    if @positions.has((packet, depth)) { continue }
    @merge(
      routine,
      Demand { card: none, placement: Placement { packet, depth, facing } },
      none,
      line,
    )
  }
}

fn Reveals.merge(edit self, routine: Routine, take demand: Demand, known_as: Text?, line: Int) {
  if @count == max_revealed { fail TooManyCards {} }
  placement = demand.placement
  spec sight = Sight { moment: @moment, demand }
  origin = routine.trace_back(placement)
  @stack.add(Demand { card: demand.card, placement: origin }, known_as, line, @moment) catch clash {
    fail ClashAt { placement, clash }
  }

  @sights = proof_only(@sights + [sight])
  @count += 1
}
