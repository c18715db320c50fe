// The plants that a home garden can hold, and what each of them likes.

// The places in a plot, from the top down. A vine nests under the tall tree's crown.
pub table Layer | holds_trees: Bool {
  tall          | true
  vine          | false
  middle        | true
  ground        | false
}

pub type Light = Int where 0 <= it <= 9
pub type Height = Int where 1 <= it <= 6

// A species likes any light from `low` to `high`. It bears from the height `ripe`, and stops
// growing at `top`. A grown crown takes `shade` units of light from its own plot, and `side` from
// each neighbor.
pub table Species | layer: Layer | low: Light | high: Light | ripe: Height | top: Height
    | shade: Light | side: Light {
  coconut  | :tall   | 8 | 9 | 5 | 6 | 2 | 1
  jak      | :tall   | 7 | 9 | 4 | 5 | 4 | 2
  areca    | :tall   | 6 | 9 | 4 | 5 | 2 | 1
  clove    | :tall   | 6 | 8 | 4 | 4 | 3 | 1
  betel    | :vine   | 6 | 7 | 3 | 4 | 0 | 0
  pepper   | :vine   | 4 | 6 | 3 | 6 | 0 | 0
  vanilla  | :vine   | 3 | 4 | 3 | 5 | 0 | 0
  cinnamon | :middle | 7 | 9 | 3 | 3 | 1 | 1
  banana   | :middle | 6 | 8 | 3 | 3 | 2 | 1
  coffee   | :middle | 4 | 6 | 3 | 3 | 1 | 1
  cacao    | :middle | 3 | 4 | 3 | 3 | 2 | 1
  chili    | :ground | 7 | 9 | 2 | 2 | 0 | 0
  turmeric | :ground | 5 | 7 | 2 | 2 | 0 | 0
  gotukola | :ground | 4 | 5 | 1 | 1 | 0 | 0
  ginger   | :ground | 3 | 4 | 2 | 2 | 0 | 0
  cardamom | :ground | 1 | 3 | 3 | 3 | 0 | 0
}

// Every plant can grow tall enough to bear, and there's some light that it likes.
claim every kind: Species { kind.ripe <= kind.top and kind.low <= kind.high }

// How many seasons a short-lived crop stays in the garden before it's cleared away.
pub fn Species.lifespan(self) -> Size? {
  if self is :chili | :turmeric | :gotukola | :ginger { 4 } else { none }
}

// A crop that grows each season is ripe before it's cleared.
claim every kind: Species { kind.lifespan() is not some(seasons) or kind.ripe <= seasons }

// A plant copes with light that's one unit off what it likes, and stalls in anything worse.
pub type Mood = thriving | coping | stalled

// How far this light is from any that the species likes.
pub spec fn Species.units_off(self, light: Int) -> Int { max(max(@low - light, light - @high), 0) }

pub fn Species.mood(self, light: Light) -> Mood {
  claim (result == :thriving) == (@units_off(light) == 0)
  claim (result == :stalled) == (@units_off(light) > 1)

  if @low <= light <= @high {
    :thriving
  } else if @low - 1 <= light <= @high + 1 {
    :coping
  } else {
    :stalled
  }
}

test "pepper thrives in its range, copes just outside it and stalls beyond" {
  expect Species.pepper.mood(each(4, 5, 6)) == :thriving
  expect Species.pepper.mood(each(3, 7)) == :coping
  expect Species.pepper.mood(each(0, 2, 8, 9)) == :stalled
}
