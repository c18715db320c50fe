test "a plant's line says when it bears, roots and is cleared" {
  expect about_spot(Plant { kind: :ginger, age: 1 }, :ground)
    == "ginger likes ☼3-4, height 1/2, bears at 2, 3 seasons left"
  expect about_spot(Plant { kind: :chili, height: 2, age: 3 }, :ground)
    == "chili likes ☼7-9, height 2/2, 1 season left"
  expect about_spot(Plant { kind: :jak, height: 3, age: 2 }, :tall)
    == "jak likes ☼7-9, height 3/5, bears at 4, shade 1·2·1, rooted"
  expect about_spot(Plant { kind: :jak, height: 4, age: 3 }, :tall)
    == "jak likes ☼7-9, height 4/5, shade 2·4·2, rooted"
}

test "only full marks are told that every hope is met" {
  score = each(0..=100)
  expect verdict(score).starts_with("Every pot is full") == (score == 100)
}
