import ./forecast { Comparison }
import ./testing/gathered
import ./testing/samples { baskets_of }

test "a plant's line says when it bears, roots and is cleared" {
  expect about_spot(Plant { kind: :ginger, age: 1 }, :ground)
    == "ginger likes ☼3-4, height 1/2, bears at 2, 3 seasons left"
  expect about_spot(Plant { kind: :chili, height: 2, age: 3 }, :ground)
    == "chili likes ☼7-9, height 2/2, 1 season left"
  expect about_spot(Plant { kind: :jak, height: 3, age: 2 }, :tall)
    == "jak likes ☼7-9, height 3/5, bears at 4, shade 1·2·1, rooted"
  expect about_spot(Plant { kind: :jak, height: 4, age: 3 }, :tall)
    == "jak likes ☼7-9, height 4/5, shade 2·4·2, rooted"
}

test "only full marks are told that every hope is met" {
  score = each(0..=100)
  expect verdict(score).starts_with("Every pot is full") == (score == 100)
}

// Seven vines give at most 35 baskets of one crop.
type CropSize = Int where 1 <= it <= 35

test "any harvest is told in one line that adds up" (crops: List<(Species, CropSize)>) {
  baskets = baskets_of(crops.map(((kind, count)) => (kind, Int(count))))
  gathered.expect_true_line(harvest_line(baskets), baskets)
}

test "crops that tie are named in the almanac's order, however many there are" {
  (kinds, count) = (Species.all[each(0..=Species.all.size)..], each(1, 2, 9, 10))
  baskets = baskets_of(kinds.map(kind => (kind, count)))
  gathered.expect_true_line(harvest_line(baskets), baskets)
}

fn line_for(score: Int, score_without: Int, crops: [(Int, Species)]) -> Text {
  changes = crops.map(((baskets, crop)) => Change { crop, baskets })
  forecast_line(Forecast { score, comparison: Comparison { score_without, changes } })
}

test "a forecast may take all 78 columns, and no more" {
  crops = [(12, Species.cardamom), (-11, :gotukola), (10, :cinnamon), (1, :jak)]
  expect line_for(100, 27, crops)
    == "You'd score 100, not 27: +12 cardamom, -11 gotukola, +10 cinnamon, +1 jak."

  whole = line_for(100, 27, crops[..3] + [(1, :coconut)])
  expect whole == "You'd score 100, not 27: +12 cardamom, -11 gotukola, +10 cinnamon, +1 coconut."
  cut = line_for(100, 27, crops[..3] + [(1, :turmeric)])
  expect cut == "You'd score 100, not 27: +12 cardamom, -11 gotukola, +10 cinnamon and others."
  expect whole.size == 78

  // The ending needs room too.
  expect line_for(100, 27, [(120, :pepper), (-110, :cardamom), (100, :cinnamon), (10, :turmeric)])
    == "You'd score 100, not 27: +120 pepper, -110 cardamom, +100 cinnamon and others."
  expect line_for(100, 27, [(120, :vanilla), (-110, :cardamom), (100, :cinnamon), (10, :turmeric)])
    == "You'd score 100, not 27: +120 vanilla, -110 cardamom and others."
}
