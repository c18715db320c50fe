// Checks the line that tells what a season gave against the harvest itself.
import ../harvest { Baskets }
import ./reading { number_after }
import ../species { Species }

// Returns each way to tell a harvest, from naming only its largest crop to naming them all.
fn wordings(baskets: Baskets) -> List<Text> {
  total = baskets.total()
  if total == 0 { return ["You gathered nothing."] }
  var lines = List<Text>(), rest = total
  var start = "You gathered {total.with_commas()} {if total == 1 { "basket" } else { "baskets" }}:"
  for count in reverse 1..=total {
    for kind in Species.all {
      if baskets.of(kind) != count { continue }
      rest -= count
      start.add(" {count} {kind}")
      lines.push(if rest == 0 { "{start}." } else { "{start} and {rest} more." })
      start.add(",")
    }
  }

  lines
}

pub fn expect_true_line(line: Str, baskets: Baskets) {
  expect line == (wordings(baskets).last_where(wording => wording.size <= 78) else "none fits")

  // However it's worded, a player who adds it up gets what was gathered.
  if line.cut_text(": ").1 is some(crops) {
    expect number_after(line.replace(",", ""), "You gathered ") == baskets.total()
    expect crops.words().filter_map(word => word.to_int()).sum() == baskets.total()
  }
}
