// Builds a row of plots or a harvest to order, with no game to play first.
import ../harvest { Baskets }
import ../plants { Plant, Plot, PlotIndex, Row, plot_count }
import ../species { Species }

pub fn row_with(plantings: [(PlotIndex, Plant)]) -> Row {
  var row = [Plot {}; plot_count]
  for (plot, plant) in plantings { row[plot].set(plant.kind.layer, plant) }
  row
}

// Only a harvest can fill Baskets. So each basket comes from a ripe plant that stands alone, in one
// unit less light than it likes.
pub fn baskets_of(crops: [(Species, Int)]) -> Baskets {
  var baskets = Baskets.new()
  for (kind, count) in crops {
    one = harvest.from_row(row_with([(0, Plant { kind, height: kind.ripe })]), kind.low - 1)
    expect one.of(kind) == 1
    for _ in 0..count { baskets.add(one) }
  }

  baskets
}
