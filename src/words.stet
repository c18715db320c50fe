// The sentences that the screen shows.
import ./app { Notice }
import ./forecast { Change, Forecast }
import ./game { Game, season_count }
import ./harvest { Baskets }
import ./plants { Plant, seasons_to_root }
import ./species { Layer, Species }

pub fn liking(kind: Species) -> Text { "☼{kind.low}-{kind.high}" }

pub fn seedling_hint(kind: Species, now: Game) -> Text {
  if game.is_too_late(kind, now.seasons_done) { "too late" } else { liking(kind) }
}

// A vine or a ground plant has no crown, and so no shade.
pub fn crown(shade: plants.Shade) -> Text { "{shade.side}·{shade.own}·{shade.side}" }

pub fn about_spot(found: Plant?, layer: Layer) -> Text {
  plant = found else return room_for(layer)
  kind = plant.kind
  var facts: List<Text> = ["{kind} likes {liking(kind)}", "height {plant.height}/{kind.top}"]
  if not plant.is_ripe() { facts.push("bears at {kind.ripe}") }
  if kind.layer.holds_trees {
    facts.push("shade {crown(plant.shade())}")
    facts.push(
      if plant.is_rooted() { "rooted" } else { "roots in {seasons(seasons_to_root - plant.age)}" }
    )
  }

  if kind.lifespan() is some(lifespan) { facts.push("{seasons(lifespan - plant.age)} left") }
  facts.join(", ")
}

pub fn seasons(count: Int) -> Text { count.with_noun("season", "seasons") }

table room_for(layer: Layer) -> Str {
  :tall   => "Room for a tall tree."
  :vine   => "Room for a vine, if there's a tall tree for it to climb."
  :middle => "Room for a small tree."
  :ground => "Room for a ground plant."
}

pub fn refusal(reason: game.Refusal) -> Str {
  match reason {
    :game_over => "The twelve seasons are over."
    :no_moves => "No moves are left. Press e to end the season, or u to undo."
    :no_seedling => "That seedling is already planted."
    :by_garden(why) => why.message
  }
}

pub fn notice(what: Notice) -> Text {
  match what {
    :refused(reason) => refusal(reason)
    :nothing_to_undo => "No move has been made this season."
    :hand_is_full => "Put the plant down with Enter, or back with Esc, before the season ends."
  }
}

// Tells what Enter would do with the held plant.
pub fn offer(swap_partner: Plant?) -> Text {
  if swap_partner is some(other) {
    "Enter swaps it with the {other.kind}, as shown, and Esc puts it back."
  } else {
    "This is how it would be. Enter puts it here, and Esc puts it back."
  }
}

pub fn outlook(now: Game) -> Text {
  next = now.seasons_done + 1
  if next >= season_count { return "This is the last season." }
  monsoon = game.monsoon_after(next)
  seedlings = now.nursery[next]
  "Next season is {monsoon.title} ☼{monsoon.sun}, with {seedlings[0]}, {seedlings[1]} and {seedlings[2]}."
}

// The sort is stable, so crops that tie stay in the almanac's order.
fn largest_first(baskets: Baskets) -> List<Species> {
  Species.all.filter(kind => baskets.of(kind) > 0).sorted_by(kind => -baskets.of(kind))
}

fn counts(baskets: Baskets, crops: [Species]) -> List<Text> {
  crops.map(kind => "{baskets.of(kind)} {kind}")
}

fn total(baskets: Baskets) -> Text { baskets.total().with_noun("basket", "baskets") }

// Names every crop, however many lines that takes.
pub fn listing(baskets: Baskets) -> Text {
  crops = largest_first(baskets)
  if crops.is_empty() { return "nothing." }
  "{total(baskets)}: {counts(baskets, crops).join(", ")}."
}

// The screen's 80 columns, less a margin on each side.
const line_width = 78

// Names as many crops as fit in one line. If that isn't all of them, `rest` is given the number
// that are named, and sums up the others.
fn fit_in_line(start: Str, crops: [Text], rest: fn(Size) -> Text) -> Text {
  var named = crops.size
  loop {
    ending = if named < crops.size { " and {rest(named)}." } else { "." }
    line = "{start}: {crops[..named].join(", ")}{ending}"
    if line.char_count() <= line_width { return line }
    named -= 1
  }
}

pub fn harvest_line(baskets: Baskets) -> Text {
  crops = largest_first(baskets)
  if crops.is_empty() { return "You gathered nothing." }
  fit_in_line(
    "You gathered {total(baskets)}",
    counts(baskets, crops),
    named => "{crops[named..].sum(kind => baskets.of(kind))} more",
  )
}

pub fn forecast_line(ending: Forecast) -> Text {
  comparison = ending.comparison else return "With no more moves, you'd score {ending.score}."
  scores = if ending.score == comparison.score_without {
    "You'd still score {ending.score}"
  } else {
    "You'd score {ending.score}, not {comparison.score_without}"
  }

  if comparison.changes.is_empty() { return "{scores}." }
  changes = comparison.changes.map(change => "{signed(change.baskets)} {change.crop}")
  fit_in_line(scores, changes, _ => "others")
}

fn signed(number: Int) -> Text {
  if number > 0 { "+{number}" } else { "{number}" }
}

pub table verdict(score: Int) -> Str {
  100     => "Every pot is full and every gift is given. Achchi asks you for cuttings."
  85..=99 => "A generous garden. Only Achchi notices what's missing."
  60..=84 => "The house eats well, though some things have to come from the market."
  30..=59 => "There's a little for the pot, and not much to share."
  else    => "The neighbors kindly send over a curry."
}
