// How all twelve seasons would end, with and without the move that's being tried.
import ./game { Game }
import ./harvest { Baskets }
import ./household { Wishes }
import ./species { Species }

// What a move would add to a crop's total for the whole game. A loss is negative.
pub data Change { crop: Species, baskets: Int }

pub data Comparison { score_without: Int, changes: List<Change> }

// There's no comparison unless a move is being tried.
pub data Forecast { score: Int, comparison: Comparison? }

// `tried` is the present game after the move, or the same game if there's no move.
pub fn of(wishes: Wishes, present: Game, tried: Game) -> Forecast {
  ending = tried.final_pantry()
  score = household.score(wishes, ending)
  if tried == present { return Forecast { score, comparison: none } }

  without = present.final_pantry()
  comparison = Comparison {
    score_without: household.score(wishes, without),
    changes: changes(wishes, without, ending),
  }

  Forecast { score, comparison }
}

// The list has each wished-for crop whose total differs, with that difference, and nothing else.
pub spec fn lists_changes(list: [Change], wishes: Wishes, before: Baskets, after: Baskets) -> Bool {
  every change in list {
    change.baskets == after.of(change.crop) - before.of(change.crop)
      and change.baskets != 0
      and any wish in wishes {
        any need in wish.needs { need.crop == change.crop }
      }
  }
    and every wish in wishes {
      every need in wish.needs {
        after.of(need.crop) == before.of(need.crop)
          or any change in list { change.crop == need.crop }
      }
    }
}

// The largest comes first. The sort is stable, so crops that tie stay in the almanac's order.
fn changes(wishes: Wishes, before: Baskets, after: Baskets) -> List<Change> {
  claim lists_changes(result, wishes, before, after)
  claim every at in 1..result.size { result[at - 1].baskets.abs() >= result[at].baskets.abs() }

  crops = Species.all
    .filter(crop => household.is_wished_for(wishes, crop) and after.of(crop) != before.of(crop))
    .sorted_by(crop => -(after.of(crop) - before.of(crop)).abs())

  prove every wish in wishes {
    every need in wish.needs { household.is_wished_for(wishes, need.crop) }
  }

  listed = crops.map(crop => Change { crop, baskets: after.of(crop) - before.of(crop) })
  prove every crop in crops {
    any change in listed { change.crop == crop }
  }

  listed
}
