// The sentences that the screen shows.
import ./app { Notice }
import ./game { Game, season_count }
import ./plants { Plant, seasons_to_root }
import ./species { Layer, Species }

pub fn liking(kind: Species) -> Text { "☼{kind.low}-{kind.high}" }

// A vine or a ground plant has no crown, and so no shade.
pub fn crown(shade: plants.Shade) -> Text { "{shade.side}·{shade.own}·{shade.side}" }

pub fn about_spot(found: Plant?, layer: Layer) -> Text {
  plant = found else return room_for(layer)
  kind = plant.kind
  var facts: List<Text> = ["{kind} likes {liking(kind)}", "height {plant.height}/{kind.top}"]
  if not plant.is_ripe() { facts.push("bears at {kind.ripe}") }
  if kind.layer.holds_trees {
    facts.push("shade {crown(plant.shade())}")
    facts.push(
      if plant.is_rooted() { "rooted" } else { "roots in {seasons(seasons_to_root - plant.age)}" }
    )
  }

  if kind.lifespan() is some(lifespan) { facts.push("{seasons(lifespan - plant.age)} left") }
  facts.join(", ")
}

fn seasons(count: Int) -> Text { count.with_noun("season", "seasons") }

table room_for(layer: Layer) -> Str {
  :tall   => "Room for a tall tree."
  :vine   => "Room for a vine, if there's a tall tree for it to climb."
  :middle => "Room for a small tree."
  :ground => "Room for a ground plant."
}

pub fn refusal(reason: game.Refusal) -> Str {
  match reason {
    :game_over => "The twelve seasons are over."
    :no_moves => "No moves are left. Press e to end the season, or u to undo."
    :no_seedling => "That seedling is already planted."
    :by_garden(why) => why.message
  }
}

pub fn notice(what: Notice) -> Text {
  match what {
    :refused(reason) => refusal(reason)
    :nothing_to_undo => "No move has been made this season."
  }
}

pub fn outlook(now: Game) -> Text {
  next = now.seasons_done + 1
  if next >= season_count { return "This is the last season." }
  monsoon = game.monsoon_after(next)
  seedlings = now.nursery[next]
  "Next season is {monsoon.title} ☼{monsoon.sun}, with {seedlings[0]}, {seedlings[1]} and {seedlings[2]}."
}
