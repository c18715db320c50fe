// How all twelve seasons would end, with and without the move that's being tried.
import ./game { Game }
import ./harvest { Baskets }
import ./household { Wishes }
import ./species { Species }

// What a move would add to a crop's total for the whole game. A loss is negative.
pub data Change { crop: Species, baskets: Int }

pub data Comparison { score_without: Int, changes: List<Change> }

// There's no comparison unless a move is being tried.
pub data Forecast { score: Int, comparison: Comparison? }

// `tried` is the present game after the move, or the same game if there's no move.
pub fn of(wishes: Wishes, present: Game, tried: Game) -> Forecast {
  ending = tried.final_pantry()
  score = household.score(wishes, ending)
  if tried == present { return Forecast { score, comparison: none } }

  without = present.final_pantry()
  comparison = Comparison {
    score_without: household.score(wishes, without),
    changes: changes(wishes, without, ending),
  }

  Forecast { score, comparison }
}

// The largest comes first. The sort is stable, so crops that tie stay in the almanac's order.
fn changes(wishes: Wishes, before: Baskets, after: Baskets) -> List<Change> {
  Species.all
    .filter(crop => household.is_wished_for(wishes, crop) and after.of(crop) != before.of(crop))
    .map(crop => Change { crop, baskets: after.of(crop) - before.of(crop) })
    .sorted_by(change => -change.baskets.abs())
}
