// Writes the starting order by position, so that the magician can stack the deck from the top.
import ./runs { Content, Run }

// Whether the text has one line for each run, in order. It doesn't say how far they're padded.
pub spec fn shows_by_position(text: [u8], runs: [Run]) -> Bool {
  any width: Int { text == page(runs, width) }
}

spec fn page(runs: [Run], width: Int) -> [u8] {
  "Starting order, from the top of the deck:\n".bytes + runs.flat_map(run => line(run, width))
}

spec fn line(run: Run, width: Int) -> [u8] {
  first = signed_decimal(run.above + 1)
  last = signed_decimal(run.above + run.count)
  positions = if run.count == 1 { first } else { first + "-" + last }
  content = match run.content {
    :free => "free".bytes
    :card(name, :up) => (name else "any card").bytes + " face up"
    :card(name, :down) => (name else "any card").bytes + " face down"
  }

  count = if run.count > 1 { " (" + signed_decimal(run.count) + " cards)" } else { [] }
  "  " + positions.pad_start(width, ' ') + "  " + content + count + "\n"
}

// Lists every run, with the positions lined up in a column.
pub fn listing_by_position(runs: [Run]) -> Text {
  claim shows_by_position(result, runs)

  width = runs.map(run => run.positions().size).max() else 0
  var text = "Starting order, from the top of the deck:\n"
  for at, run in runs {
    invariant text == page(runs[..at], width)

    text.add("  {run.positions().pad_start(width)}  {describe(run.content)}")
    if run.count > 1 { text.add(" ({run.count} cards)") }
    text.add("\n")
  }

  text
}

fn describe(content: Content) -> Text {
  match content {
    :free => "free"
    :card(name, facing) => "{name else "any card"} face {facing.name}"
  }
}
