// What the starting deck needs, as the demands of several reveals are merged into it.
import ./cards { identity, name_one_card }
import ./hands { Card }
import ./moves { Facing, Placement }
import ./packets { deck }

// A card that has to lie a certain way. If `card` is none, any card will do.
pub data Demand { card: Text?, placement: Placement }

pub spec fn is_revealed(demands: [Demand], packet: Int, depth: Int) -> Bool {
  any demand in demands {
    demand.placement.packet == packet and demand.placement.depth == depth
  }
}

// What one position needs. `line` is the first that revealed its card, by name or not.
data Need { card: Text?, facing: Facing, line: Int }

// Where a named card starts, the first line that named it, and the last moment at which one did. A
// moment stands for its phase, as in reveals.stet.
data Naming { depth: Size, line: Int, moment: Size }

pub type Stack {
  needs: Map<Size, Need> = Map(),    // By depth. A position that isn't here is free.
  names: Map<Text, Naming> = Map(),  // By each card's identity, and not its name as it was written.
}
  // The two agree, so no card is needed in two positions.
  claim every depth, need in @needs {
    if need.card is some(name) {
      @names.get(identity(name)) is some(naming) and naming.depth == depth
    }
  }
  claim every known_as, naming in @names {
    @needs.get(naming.depth) is some(need)
      and need.card is some(name)
      and identity(name) == known_as
  }

// Why no deck can meet a demand together with those before it: an earlier `line` has a card start
// as `origin`, and that card is in the way.
pub data Clash { reason: ClashReason, origin: Placement, line: Int }

pub type ClashReason =
  | elsewhere(card: Text)   // It's the demanded card, at another position.
  | other_card(card: Text)  // It's at the demanded position, under another name.
  | other_facing            // It's at the demanded position, and faces the other way.

// Whether a packet's cards have the demanded card at its depth, facing the demanded way.
pub spec fn meets(cards: [Card], demand: Demand) -> Bool {
  holds(cards, demand.placement.depth, demand.card, demand.placement.facing)
}

spec fn holds(cards: [Card], depth: Int, name: Text?, facing: Facing) -> Bool {
  card = cards.get(depth) else return false
  card.is_face_up == (facing == :up) and (name is none or name_one_card(name, card.name))
}

// Whether a starting deck has all that the stack needs.
pub spec fn satisfies(start: [Card], stack: Stack) -> Bool {
  every depth, need in stack.needs { holds(start, depth, need.card, need.facing) }
}

// Whether a deck has the named card more than once.
pub spec fn has_twice(start: [Card], name: Text?) -> Bool {
  any i in 0..start.size {
    any j in 0..start.size {
      i != j and name_one_card(name, start[i].name) and name_one_card(name, start[j].name)
    }
  }
}

pub spec fn lies_within(stack: Stack, deck_size: Int) -> Bool {
  every depth, _ in stack.needs { depth < deck_size }
}

pub fn Stack.new() -> Stack { Stack {} }

// Returns the last moment at which a card was named, given its identity.
pub fn Stack.last_named(self, known_as: Str) -> Size? { @names.get(known_as)?.moment }

// Merges in a demand on the starting deck, unless it clashes. `known_as` is its card's identity,
// which is too slow to work out twice.
pub fn Stack.add(edit self, take demand: Demand, known_as: Text?, line: Int, moment: Size) {
  proved require known_as == demand.card.map(name => identity(name))

  // The stack now asks for what it did and for this demand, and nothing more.
  claim if succeeds {
    every start: List<Card> {
      satisfies(start, self) == (satisfies(start, old self) and meets(start, old demand))
    }
  }

  // A demand is refused only if a deck would need two of its card to meet it as well.
  claim if fails {
    every start: List<Card> {
      if satisfies(start, old self) and meets(start, old demand) {
        has_twice(start, old demand.card)
      }
    }
  }

  claim if fails { identical(self, old self) }
  claim every deck_size: Size {
    if lies_within(old self, deck_size) and old demand.placement.depth < deck_size {
      lies_within(self, deck_size)
    }
  }

  claim if succeeds {
    every card: Text {
      @last_named(card) == if known_as == card { moment } else { (old self).last_named(card) }
    }
  }

  Placement { depth, facing, .. } = demand.placement
  if @clash(known_as, depth, facing) is some(clash) { fail clash }
  if known_as is some(card) {
    @names.get_or_insert(card, Naming { depth, line, moment }).moment = moment
  }

  edit need = @needs.get_or_insert(depth, Need { card: none, facing, line })
  if need.card is none { need.card = demand.card }
}

// Returns the first reason why a position can't also be asked for this card and facing.
fn Stack.clash(self, known_as: Text?, depth: Size, facing: Facing) -> Clash? {
  if known_as is some(card) and @names.get(card) is some(naming) and naming.depth != depth {
    there = @needs.get(naming.depth) else panic("a named card has a position")
    return Clash {
      reason: :elsewhere(there.card else panic("its position has its name")),
      origin: Placement { packet: deck, depth: naming.depth, facing: there.facing },
      line: naming.line,
    }
  }

  need = try @needs.get(depth)
  origin = Placement { packet: deck, depth, facing: need.facing }
  if known_as is some(card) and not @names.has(card) and need.card is some(other) {
    naming = @names.get(identity(other)) else panic("each name is kept")
    return Clash { reason: :other_card(other), origin, line: naming.line }
  }

  if need.facing == facing { return none }
  Clash { reason: :other_facing, origin, line: need.line }
}

// Returns what the starting deck needs, from the top down. A position that it leaves out is free.
pub fn Stack.in_order(self) -> List<Demand> {
  claim every start: List<Card> {
    (every demand in result { meets(start, demand) }) == satisfies(start, self)
  }

  // A deck can be stacked this way: the demands stay inside it, and none repeats a position or a
  // card.
  claim every demand in result { demand.placement.packet == deck }
  claim every deck_size: Size {
    if lies_within(self, deck_size) {
      every demand in result { demand.placement.depth < deck_size }
    }
  }

  claim every i in 0..result.size {
    every j in 0..i { result[j].placement.depth < result[i].placement.depth }
  }

  claim every i in 0..result.size {
    every j in 0..i { not name_one_card(result[i].card, result[j].card) }
  }

  var demands = @needs.map((depth, need) => {
    Demand { card: need.card, placement: Placement { packet: deck, depth, facing: need.facing } }
  })

  demands.sort_by_int(demand => demand.placement.depth)
  demands
}
