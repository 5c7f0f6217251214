import ./moves { Action, Deal, Facing, Group, Half, Shuffle, Transfer }

test "a card is traced back through the moves, last move first" {
  var routine = Routine.new(5)
  routine.add(Move { packet: deck, action: :cut(2) })                              // 3 4 5 1 2
  routine.add(Move { packet: deck, action: :turn(Group { above: 0, count: 2 }) })  // 4* 3* 5 1 2
  expect routine.trace_back(Placement { packet: deck, depth: 0, facing: :up })
    == Placement { packet: deck, depth: 3, facing: :down }
  expect routine.trace_back(Placement { packet: deck, depth: 4, facing: :up })
    == Placement { packet: deck, depth: 1, facing: :up }
}

test "a move that's refused isn't added" {
  var routine = Routine.new(5)
  expect routine.add(Move { packet: deck, action: :cut(6) }) fails :too_few_cards
  expect routine.steps.is_empty()
}

type Pile = Int where 0 <= it <= 3
type Count = Int where 0 <= it <= 13

// One move of each kind, any of which may be impossible.
fn moves_on(packet: Pile, count: Count, other: Pile, half: Half) -> List<Move> {
  actions: List<Action> = [
    :deal(Deal { count, piles: [other, (other + 1) % 4], is_turning: half == :top }),
    :cut(count),
    :turn(Group { above: other, count }),
    :shuffle(Shuffle { larger: none, leader: half }),
    :shuffle(Shuffle { larger: half, leader: half }),
    :lift(Transfer { onto: other, count }),
  ]

  actions.map(action => Move { packet, action })
}

test "a card is followed to the place that it's traced back from" (
  draws: List<(Pile, Count, Pile, Half)>,
  facing: Facing,
) {
  var routine = Routine.new(25)
  for (packet, count, other, half) in draws {
    for move in moves_on(packet, count, other, half) {
      routine.add(move) catch _ {}
    }
  }

  for packet in 0..4 {
    for depth in 0..routine.size_of(packet) {
      end = Placement { packet, depth, facing }
      expect routine.follow(routine.trace_back(end)) == end
    }
  }
}
