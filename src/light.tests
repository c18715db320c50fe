import ./species { Species }
import ./testing/samples { row_with }

fn grown(kind: Species) -> Plant { Plant { kind, height: kind.top } }

// Returns one digit for each plot.
fn across(row: Row, layer: Layer, sun: Light = 9) -> Text {
  var digits = ""
  for plot in 0..plot_count { digits.add("{at(row, Spot { plot, layer }, sun)}") }
  digits
}

test "a bare garden has the full sun everywhere" {
  expect across(row_with([]), each(Layer.all), 8) == "8888888"
}

test "a tall crown shades its own plot and its neighbors" {
  row = row_with([(3, grown(:jak))])
  expect across(row, :tall) == "9979799"
  expect across(row, each(:vine, :middle, :ground)) == "9975799"
}

test "shade doesn't wrap round the ends of the row" {
  expect across(row_with([(0, grown(:jak))]), :ground) == "5799999"
  expect across(row_with([(6, grown(:banana))]), :ground) == "9999987"
}

test "a middle crown shades only the ground, and adds to the shade from above" {
  row = row_with([(1, grown(:coconut)), (2, grown(:banana))])
  expect across(row, each(:vine, :middle)) == "8789999"
  expect across(row, :ground) == "8668999"
}

test "a tall tree is shaded only by a taller neighbor" {
  row = row_with([(0, grown(:coconut)), (1, grown(:jak)), (2, grown(:areca)), (3, grown(:clove))])
  expect across(row, :tall) == "9898899"
}

test "vines and ground plants cast no shade" {
  row = row_with([(0, grown(:areca)), (0, grown(:pepper)), (4, grown(:cardamom))])
  expect across(row, :ground) == "7899999"
}

test "the deepest shade is 0, and no less" {
  row = row_with([(1, grown(:jak)), (2, grown(:jak)), (3, grown(:jak)), (2, grown(:cacao))])
  expect across(row, :middle, 8) == "6202688"
  expect across(row, :ground, 8) == "6101688"
}
