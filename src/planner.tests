test "the planner plants a tree before its vine, and leaves what isn't wanted" {
  nursery: Nursery = [[:pepper, :chili, :jak]; season_count]
  moves = plan(nursery, [:pepper, :jak])
  expect moves[0] is [:plant(2, tree), :plant(0, vine)] and tree == vine

  pantry = outcome(nursery, moves)?.pantry else panic("the plan was refused")
  expect pantry.of(:pepper) > 20 and pantry.of(:jak) > 20 and pantry.of(:chili) == 0
}

test "a plan that breaks a rule has no outcome" {
  var moves: Plan = [[]; season_count]
  moves[5].push(:plant(0, 0))
  expect outcome([[:pepper, :chili, :jak]; season_count], moves) is none
}

test "the planner weighs no transplant to a spot that's taken" {
  var state = Game.new([[:areca, :jak, :chili]; season_count])
  state.play(:plant(0, 0))
  state.play(:plant(1, 1))
  targets = candidates(state).filter_map(move => if move is :transplant(_, to) { to } else { none })
  expect targets == [2, 2, 3, 3, 4, 4, 5, 5, 6, 6]
}
