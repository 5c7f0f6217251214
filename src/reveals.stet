// The reveals: how the magician wants the cards to lie in each phase of the routine.
//
// A phase is known by its moment, which is how many of the routine's steps come before it. Each
// card is traced back to the starting deck as soon as it's revealed, so that a clash is found at
// its own line.
import ./cards { identity, name_one_card }
import ./hands { Card }
import ./moves { Facing, Placement, flipped }
import ./packets { Packet, deck }
import ./positions { Positions }
import ./routine { Routine, Step, performed }
import ./stacking { Clash, Demand, Stack, has_twice, lies_within, meets, satisfies }

// A demand on the table as it is at one moment.
pub data Sight { moment: Size, demand: Demand }

// Each revealed card is kept in memory, and one short line can reveal all of a vast deck. This many
// take 0.7 GB, or 1.7 GB with the longest listing.
pub const max_revealed = 5_000_000

pub type Reveals {
  pub readonly stack: Stack = Stack.new(),
  pub readonly count: Size = 0,

  // The latest phase. `positions` leaves out those that `the rest` covers.
  moment: Size = 0,
  positions: Positions = Positions.new(),
  rests: Set<Packet> = Set(),  // The packets that have had `the rest`, even if no card was left.

  // All that has been revealed, and the routine as far as the latest phase.
  pub readonly sights: ProofOnly<List<Sight>> = proof_only([]),
  deck_size: Size,
  steps: ProofOnly<List<Step>> = proof_only([]),
}
  claim @count == @sights.size and @count <= max_revealed
  claim @moment == @steps.size and every sight in @sights { sight.moment <= @moment }
  // The stack asks for exactly those decks that give every reveal.
  claim every start: List<Card> {
    if start.size == @deck_size {
      satisfies(start, @stack) == gives_all(start, @steps, @sights)
    }
  }
  claim lies_within(@stack, @deck_size)
  // No phase shows a position or a card twice.
  claim every i in 0..@sights.size {
    every j in 0..i { not repeats(@sights[i], @sights[j]) }
  }
  // The sets and the stack hold just what the latest phase has, so that a repeat is quick to find.
  claim every sight in @sights {
    Placement { packet, depth, .. } = sight.demand.placement
    if sight.moment == @moment { @positions.has(packet, depth) or @rests.has(packet) }
  }
  claim every packet: Packet {
    every depth: Size {
      if @positions.has(packet, depth) { is_shown(@sights, @moment, packet, depth) }
    }
  }
  claim every sight in @sights {
    if sight.moment == @moment and sight.demand.card is some(name) {
      @stack.last_named(identity(name)) == @moment
    }
  }
  claim every card: Text {
    if @stack.last_named(card) is some(moment) {
      any sight in @sights {
        sight.moment == moment and sight.demand.card is some(name) and identity(name) == card
      }
    }
  }

// Whether two sights are in one phase, and have the same position or name the same card.
pub spec fn repeats(a: Sight, b: Sight) -> Bool {
  a.moment == b.moment
    and (is_at(b, a.demand.placement.packet, a.demand.placement.depth)
      or name_one_card(a.demand.card, b.demand.card))
}

spec fn is_at(sight: Sight, packet: Int, depth: Int) -> Bool {
  sight.demand.placement.packet == packet and sight.demand.placement.depth == depth
}

pub spec fn is_shown(sights: [Sight], moment: Int, packet: Int, depth: Int) -> Bool {
  any sight in sights { sight.moment == moment and is_at(sight, packet, depth) }
}

// Whether a packet has had `the rest` since the routine's last move.
pub spec fn had_rest(reveals: Reveals, routine: Routine, packet: Packet) -> Bool {
  reveals.moment == routine.steps.size and reveals.rests.has(packet)
}

// Whether the steps, done to the deck `start`, give each sight at its moment.
pub spec fn gives_all(start: [Card], steps: [Step], sights: [Sight]) -> Bool {
  every sight in sights {
    sight.moment <= steps.size
      and meets(
        performed(start, steps[..sight.moment], sight.demand.placement.packet),
        sight.demand,
      )
  }
}

// Whether the reveals were made as this routine was built up.
pub spec fn fits(reveals: Reveals, routine: Routine) -> Bool {
  reveals.deck_size == routine.deck_size and reveals.steps.is_prefix_of(routine.steps)
}

// A later move changes nothing that was shown before it.
pub proof fn later_moves_change_nothing(
  start: [Card],
  steps: [Step],
  all: [Step],
  sights: [Sight],
) {
  require steps.is_prefix_of(all), every sight in sights { sight.moment <= steps.size }
  claim gives_all(start, all, sights) == gives_all(start, steps, sights)
}

pub proof fn stack_gives_all(reveals: Reveals, routine: Routine, start: [Card]) {
  require fits(reveals, routine), start.size == routine.deck_size
  claim satisfies(start, reveals.stack) == gives_all(start, routine.steps, reveals.sights)

  // The routine may have gone on since the last phase.
  later_moves_change_nothing(start, reveals.steps, routine.steps, reveals.sights)
}

// Why a reveal is refused.
pub type Refusal =
  | already_revealed(Repeat)
  | too_many_cards
  | clash(Clash, now: Placement)  // `now` is how the card that's in the way really lies.

// What a phase would show twice, in the packet that's being revealed.
pub type Repeat = position(depth: Size) | card(name: Text) | rest

pub fn Reveals.new(deck_size: Size) -> Reveals { Reveals { deck_size } }

// Starts a new phase if the routine has had a move since the last reveal.
fn Reveals.catch_up(edit self, routine: Routine) {
  proved require fits(self, routine)
  claim @steps == routine.steps

  if @moment == routine.steps.size { return }

  // The new moves leave the earlier phases as they were, so the stack still gives them.
  prove every start: List<Card> {
    gives_all(start, routine.steps, @sights) == gives_all(start, @steps, @sights)
  } by {
    // Each sight looks only at the steps before its moment.
    later_moves_change_nothing(start, @steps, routine.steps, @sights)
  }

  @moment = routine.steps.size
  @steps = proof_only(routine.steps)
  @positions = Positions.new()
  @rests = Set()
}

// Adds a demand on the table as the routine has left it, unless this phase has its position or its
// card already, or there's no room for it, or it clashes with an earlier phase.
pub fn Reveals.add(edit self, routine: Routine, take demand: Demand, line: Int) {
  proved require fits(self, routine)
  proved require demand.placement.depth < routine.size_of(demand.placement.packet)

  spec sight = Sight { moment: routine.steps.size, demand: old demand }
  claim fits(self, routine)
  claim @sights == if succeeds { old @sights + [sight] } else { old @sights }
  claim (fails :already_revealed(_))
    == (had_rest(old self, routine, sight.demand.placement.packet)
      or any earlier in old @sights { repeats(sight, earlier) })
  claim if fails :too_many_cards { @count == max_revealed }
  claim every packet: Packet {
    had_rest(self, routine, packet) == had_rest(old self, routine, packet)
  }

  // It's refused as a clash only if no deck could give it too, short of having its card twice.
  claim if fails :clash(_, _) {
    every start: List<Card> {
      if start.size == routine.deck_size
          and gives_all(start, routine.steps, old @sights + [sight]) {
        has_twice(start, sight.demand.card)
      }
    }
  }

  @catch_up(routine)
  Placement { packet, depth, .. } = demand.placement
  if @rests.has(packet) or @positions.has(packet, depth) {
    fail Refusal.already_revealed(:position(depth))
  }

  known_as = demand.card.map(name => identity(name))
  if demand.card is some(name) and known_as is some(card) and @stack.last_named(card) == @moment {
    fail Refusal.already_revealed(:card(name))
  }

  @merge(routine, demand, known_as, line)
}

// Demands a facing of each card in the packet that this phase hasn't revealed yet. A packet can
// have this only once in a phase, since a second time would ask for nothing.
pub fn Reveals.add_rest(edit self, routine: Routine, packet: Packet, facing: Facing, line: Int) {
  proved require fits(self, routine)

  spec moment = routine.steps.size
  spec size = routine.size_of(packet)
  claim fits(self, routine)

  // Nothing earlier changes, and this phase ends up showing the whole packet.
  claim (old @sights).is_prefix_of(@sights)
  claim if succeeds {
    every depth in 0..size { is_shown(@sights, moment, packet, depth) }
  }

  // It's refused as a repeat exactly when this phase has done it to this packet before.
  claim (fails :already_revealed(_)) == had_rest(old self, routine, packet)
  claim every other: Packet {
    if succeeds or other != packet {
      had_rest(self, routine, other) == (had_rest(old self, routine, other) or other == packet)
    }
  }

  // It's too large only if the packet alone is, or there's no room for one of its cards.
  claim if (fails :too_many_cards) and size <= max_revealed {
    @count == max_revealed and any depth in 0..size { not is_shown(@sights, moment, packet, depth) }
  }

  // It's refused as a clash only if, in every deck that gives what's been revealed, one of the
  // remaining cards faces the other way.
  claim if fails :clash(_, _) {
    any depth in 0..size {
      not is_shown(@sights, moment, packet, depth) and every start: List<Card> {
        if start.size == routine.deck_size and gives_all(start, routine.steps, @sights) {
          not meets(performed(start, routine.steps, packet), Demand {
            card: none,
            placement: Placement { packet, depth, facing },
          })
        }
      }
    }
  }

  // What's added asks for only the facing, of only that packet's cards. Since a phase never repeats
  // itself, it leaves out those that were revealed already.
  claim every sight in @sights[(old @sights).size..] {
    sight.moment == moment
      and sight.demand.card is none
      and sight.demand.placement.facing == facing
      and sight.demand.placement.packet == packet
      and sight.demand.placement.depth < size
  }

  @catch_up(routine)
  if @rests.has(packet) { fail Refusal.already_revealed(:rest) }
  if routine.size_of(packet) > max_revealed { fail Refusal.too_many_cards }
  @rests.add(packet)
  for depth in 0..routine.size_of(packet) {
    invariant @steps == routine.steps and @deck_size == routine.deck_size

    // This packet has now had its `the rest`, and the others are as they were.
    invariant every other: Packet {
      @rests.has(other) == (had_rest(old self, routine, other) or other == packet)
    }

    // The earlier sights stay as they were.
    invariant (old @sights).is_prefix_of(@sights)

    // Each card so far has been shown, by this line or an earlier one of its phase.
    invariant every above in 0..depth { is_shown(@sights, moment, packet, above) }
    invariant every sight in @sights {
      if sight.moment == moment
          and sight.demand.placement.packet == packet
          and sight.demand.placement.depth >= depth {
        @positions.has(packet, sight.demand.placement.depth)
      }
    }

    // Each new one asks for just the facing of one of this packet's cards.
    invariant every sight in @sights[(old @sights).size..] {
      sight.moment == moment
        and sight.demand.card is none
        and sight.demand.placement.facing == facing
        and sight.demand.placement.packet == packet
        and sight.demand.placement.depth < size
    }

    if @positions.has(packet, depth) { continue }
    @merge(
      routine,
      Demand { card: none, placement: Placement { packet, depth, facing } },
      none,
      line,
    )
  }
}

fn Reveals.merge(edit self, routine: Routine, take demand: Demand, known_as: Text?, line: Int) {
  proved require @steps == routine.steps and @deck_size == routine.deck_size
  proved require demand.placement.depth < routine.size_of(demand.placement.packet)
  proved require known_as == demand.card.map(name => identity(name))
  proved require every earlier in @sights {
    not repeats(Sight { moment: @moment, demand }, earlier)
  }

  spec sight = Sight { moment: routine.steps.size, demand: old demand }
  claim if fails { identical(self, old self) }
  claim if succeeds { @sights == old @sights + [sight] }
  claim @steps == old @steps and @deck_size == old @deck_size and identical(@rests, old @rests)
  claim if @rests.has(sight.demand.placement.packet) { identical(@positions, old @positions) }
  claim never (fails :already_revealed(_))
  claim (fails :too_many_cards) == (old @count == max_revealed)
  claim if fails :clash(_, _) {
    every start: List<Card> {
      if start.size == routine.deck_size
          and gives_all(start, routine.steps, @sights)
          and meets(performed(start, routine.steps, sight.demand.placement.packet), sight.demand) {
        has_twice(start, sight.demand.card)
      }
    }
  }

  if @count >= max_revealed { fail Refusal.too_many_cards }
  placement = demand.placement
  origin = routine.trace_back(placement)
  @stack.add(Demand { card: demand.card, placement: origin }, known_as, line, @moment) catch clash {
    fail Refusal.clash(clash, where_now(routine, clash.origin, origin, placement))
  }

  if not @rests.has(placement.packet) { @positions.add(placement.packet, placement.depth) }
  @sights = proof_only(@sights + [sight])
  @count += 1
}

// Returns how the card that starts as `start` lies now, given that `placement` was traced back to
// `origin`. If that's the same card, it needn't be followed through all the moves again.
fn where_now(
  routine: Routine,
  start: Placement,
  origin: Placement,
  placement: Placement,
) -> Placement {
  proved require start.packet == deck and start.depth < routine.deck_size

  if start.depth != origin.depth { return routine.follow(start) }
  if start.facing == origin.facing { return placement }
  Placement { ..placement, facing: flipped(placement.facing) }
}
