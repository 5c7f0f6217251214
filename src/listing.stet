// Writes the starting order for the magician to read.
import ./ending { Demand }

// Neighboring positions that all hold the same thing, and so share a line.
data Run { above: Size, count: Size, content: Text }

// Lists every position of the deck, from the top. `stack` is in that order too.
pub fn listing(deck_size: Size, stack: [Demand]) -> Text {
  runs = runs_of(deck_size, stack)
  width = runs.map(run => run.positions().size).max() else 0
  var text = "Starting order, from the top of the deck:\n"
  for run in runs {
    text.add("  {run.positions().pad_start(width)}  {run.content}")
    if run.count > 1 { text.add(" ({run.count} cards)") }
    text.add("\n")
  }

  text
}

fn runs_of(deck_size: Size, stack: [Demand]) -> List<Run> {
  var runs = List<Run>(), listed: Size = 0
  for demand in stack {
    depth = demand.placement.depth
    extend(edit runs, Run { above: listed, count: depth - listed, content: "free" })
    content = "{demand.card else "any card"} face {demand.placement.facing.name}"
    extend(edit runs, Run { above: depth, count: 1, content })
    listed = depth + 1
  }

  extend(edit runs, Run { above: listed, count: deck_size - listed, content: "free" })
  runs
}

// Adds the next run, as part of the last one if they hold the same thing.
fn extend(edit runs: List<Run>, take run: Run) {
  if run.count == 0 { return }
  if edit runs.last() is some(last) and last.content == run.content {
    last.count += run.count
  } else {
    runs.push(run)
  }
}

fn Run.positions(self) -> Text {
  if @count == 1 { "{@above + 1}" } else { "{@above + 1}-{@above + @count}" }
}
