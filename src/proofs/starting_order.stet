// Why lines that agree with a plan ask for the same decks as the plan does.
part of starting_order

proof fn runs_ask_what_the_stack_does(runs: [Run], stack: [Demand], start: [Card]) {
  require is_in_order(stack, start.size), lists_each_position(runs, start.size)
  require every run in runs { agrees(run, stack) }
  claim is_stacked_as(start, runs) == every demand in stack { meets(start, demand) }

  prove every demand in stack {
    if is_stacked_as(start, runs) { meets(start, demand) }
  } by {
    if runs.first_where(run => covers(run, demand.placement.depth)) is some(run) {
      run_has_the_demand(run, stack, start.size, demand)
    }
  }
}

proof fn run_has_the_demand(run: Run, stack: [Demand], deck_size: Int, demand: Demand) {
  require is_in_order(stack, deck_size), stack.has(demand)
  require agrees(run, stack), covers(run, demand.placement.depth)
  claim run.content is :card(name, facing)
    and name == demand.card
    and facing == demand.placement.facing
}

proof fn runs_repeat_no_card(runs: [Run], stack: [Demand], deck_size: Int) {
  require lists_each_position(runs, deck_size), every run in runs { agrees(run, stack) }
  require every i in 0..stack.size {
    every j in 0..i { not name_one_card(stack[i].card, stack[j].card) }
  }

  claim names_each_card_once(runs)
}
