// Why runs that agree with some demands ask for the same decks as those demands do.
part of starting_order

proof fn runs_ask_what_is_demanded(runs: [Run], demands: [Demand], start: [Card]) {
  require is_in_order(demands, start.size), lists_each_position(runs, start.size)
  require every run in runs { agrees(run, demands) }
  claim is_stacked_as(start, runs) == every demand in demands { meets(start, demand) }

  prove every demand in demands {
    if is_stacked_as(start, runs) { meets(start, demand) }
  } by {
    if runs.first_where(run => covers(run, demand.placement.depth)) is some(run) {
      run_has_the_demand(run, demands, start.size, demand)
    }
  }
}

proof fn run_has_the_demand(run: Run, demands: [Demand], deck_size: Int, demand: Demand) {
  require is_in_order(demands, deck_size), demands.has(demand)
  require agrees(run, demands), covers(run, demand.placement.depth)
  claim run.content is :card(name, facing)
    and name == demand.card
    and facing == demand.placement.facing
}

proof fn runs_repeat_no_card(runs: [Run], demands: [Demand], deck_size: Int) {
  require lists_each_position(runs, deck_size), every run in runs { agrees(run, demands) }
  require every i in 0..demands.size {
    every j in 0..i { not name_one_card(demands[i].card, demands[j].card) }
  }

  claim names_each_card_once(runs)
}
