// Divides the starting deck into runs of positions, which both listings are written from.
import ./moves { Facing, Placement }
import ./packets { deck }
import ./stacking { Demand, is_revealed }

// What a position has to hold. If `name` is none, any card will do.
pub type Content = free | card(name: Text?, facing: Facing)

// Neighboring positions that all hold the same thing, and so share a line.
pub data Run { above: Size, count: Size, content: Content }

pub spec fn covers(run: Run, depth: Int) -> Bool { run.above <= depth < run.above + run.count }

// Whether the runs go down the deck in order, and have each of its positions exactly once.
pub spec fn lists_each_position(runs: [Run], deck_size: Int) -> Bool {
  (every depth in 0..deck_size {
    any run in runs { covers(run, depth) }
  })
    and (every run in runs { run.count > 0 and run.above + run.count <= deck_size })
    and every i in 0..runs.size {
      every j in 0..i { runs[j].above + runs[j].count <= runs[i].above }
    }
}

// Whether each position of a run has what's demanded there, or is free if there's nothing.
pub spec fn agrees(run: Run, demands: [Demand]) -> Bool {
  every depth in run.above..run.above + run.count {
    match run.content {
      :free => not is_revealed(demands, deck, depth)
      :card(name, facing) => any demand in demands {
        demand.placement.depth == depth
          and demand.card == name
          and demand.placement.facing == facing
      }
    }
  }
}

// Whether the demands lie inside the deck, from the top down, with at most one for each position.
pub spec fn is_in_order(demands: [Demand], deck_size: Int) -> Bool {
  (every demand in demands {
    demand.placement.packet == deck and demand.placement.depth < deck_size
  })
    and every i in 0..demands.size {
      every j in 0..i { demands[j].placement.depth < demands[i].placement.depth }
    }
}

// Divides the deck into runs, from the top.
pub fn runs_of(deck_size: Size, demands: [Demand]) -> List<Run> {
  proved require is_in_order(demands, deck_size)

  claim lists_each_position(result, deck_size)
  claim every run in result { agrees(run, demands) }
  claim result.sum(run => run.count) == deck_size

  var runs = List<Run>(), listed: Size = 0
  for at, demand in demands {
    invariant listed == if at == 0 { 0 } else { demands[at - 1].placement.depth + 1 }

    // So far, the runs are a true listing of the top `listed` cards.
    invariant lists_each_position(runs, listed)
    invariant runs.sum(run => run.count) == listed

    // They agree with all of the demands, since the others lie deeper.
    invariant every run in runs { agrees(run, demands) }

    Placement { depth, facing, .. } = demand.placement
    extend(edit runs, Run { above: listed, count: depth - listed, content: :free })
    extend(edit runs, Run { above: depth, count: 1, content: :card(demand.card, facing) })
    listed = depth + 1
  }

  extend(edit runs, Run { above: listed, count: deck_size - listed, content: :free })
  runs
}

// Adds the next run, as part of the last one if they hold the same thing.
fn extend(edit runs: List<Run>, take run: Run) {
  proved require if runs.last() is some(last) { last.count + run.count <= 1 << 56 }

  if run.count == 0 { return }
  if edit runs.last() is some(last) and last.content == run.content {
    last.count += run.count
  } else {
    runs.push(run)
  }
}

pub fn Run.positions(self) -> Text {
  if @count == 1 { "{@above + 1}" } else { "{@above + 1}-{@above + @count}" }
}
