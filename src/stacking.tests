import ./helpers { demand }

// Merges the demands, as if each had a line and a moment of its own. Lines count from 1.
fn merged(demands: [Demand]) -> List<Demand> {
  var stack = Stack.new()
  for at, next in demands {
    stack.add(next, next.card.map(name => identity(name)), line: at + 1, moment: at)
  }

  stack.in_order()
}

test "a card that's demanded again is needed once, under its first name" {
  demands = [
    demand(none, 3, :up),
    demand(`"Red Joker"`, 3, :up),
    demand(none, 1, :down),
    demand(`"red  joker"`, 3, :up),
    demand(none, 3, :up),
  ]

  expect merged(demands) == [demand(none, 1, :down), demand(`"Red Joker"`, 3, :up)]
}

test "a clash has the first reason that applies, and the line where that began" {
  earlier: List<Demand> = [
    demand(none, 0, :up),
    demand("AS", 0, :up),
    demand("AS", 0, :up),
    demand("KS", 1, :up),
  ]

  facing = each(Facing.all)
  origin = Placement { packet: deck, depth: 0, facing: :up }
  expect merged(earlier + [demand("AS", each(1, 2), facing)]) fails elsewhere
    and elsewhere == Clash { reason: :elsewhere("AS"), origin, line: 2 }
  expect merged(earlier + [demand("QS", 0, facing)]) fails taken
    and taken == Clash { reason: :other_card("AS"), origin, line: 2 }
  expect merged(earlier + [each(demand("AS", 0, :down), demand(none, 0, :down))]) fails turned
    and turned == Clash { reason: :other_facing, origin, line: 1 }
}
