// Writes the starting order by card, so that the magician can look up where each one goes.
import ./cards { pack_size, place_in_pack }
import ./runs { Content, Run }

// Whether the text has one line for each run that isn't free, and then counts the free positions.
// It doesn't say what order the lines are in.
pub spec fn shows_by_card(text: [u8], runs: [Run]) -> Bool {
  any sorted: List<Run> {
    is_permutation(sorted, runs) and text == page(sorted) + last_line(free_count(runs))
  }
}

spec fn free_count(runs: [Run]) -> Int {
  runs.filter(run => run.content is :free).sum(run => run.count)
}

spec fn page(runs: [Run]) -> [u8] {
  "Starting order, by card:\n".bytes + runs.flat_map(run => line(run))
}

spec fn line(run: Run) -> [u8] {
  :card(name, facing) = run.content else return []
  first = signed_decimal(run.above + 1)
  last = signed_decimal(run.above + run.count)
  positions = if run.count == 1 { first } else { first + "-" + last }
  face = if facing == :up { "face up".bytes } else { "face down".bytes }
  "  ".bytes + (name else "any card").bytes + " at " + positions + ", " + face + "\n"
}

spec fn last_line(free: Int) -> [u8] {
  match free {
    0 => []
    1 => "The other position is free.\n".bytes
    else => "The other " + signed_decimal(free) + " positions are free.\n"
  }
}

// Lists the runs that aren't free, sorted by card, and then counts the free positions.
pub fn listing_by_card(take runs: List<Run>) -> Text {
  proved require runs.sum(run => run.count) <= 1 << 56

  claim shows_by_card(result, old runs)

  var free = 0
  for at, run in runs {
    invariant free == free_count(runs[..at])
    invariant free + runs[at..].sum(each => each.count) <= 1 << 56

    if run.content is :free { free += run.count }
  }

  // The sort is stable, so runs that tie stay in order of position.
  runs.sort_by_int(run => sort_key(run.content))

  var text = "Starting order, by card:\n"
  for at, run in runs {
    invariant text == page(runs[..at])

    if run.content is :card(name, facing) {
      text.add("  {name else "any card"} at {run.positions()}, face {facing.name}\n")
    }
  }

  if free == 1 { text.add("The other position is free.\n") }
  if free > 1 { text.add("The other {free} positions are free.\n") }
  text
}

// Playing cards come first, then other names. A card with no name comes last. It isn't free, since
// the trick fails if it faces the wrong way.
fn sort_key(content: Content) -> Int {
  :card(some(name), _) = content else return pack_size + 1
  place_in_pack(name) else pack_size
}
