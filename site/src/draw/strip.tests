import ../rules/farm { Place }
import ../rules/helpers { marks }

test "each sown run has its length over its middle" {
  puzzle = Place.farm(0).puzzle()
  labels = Strip(puzzle.land, puzzle.furrows[0], 600.0).run_labels(marks("#x###.##"))
  expect labels == [("1", 0.5), ("3", 3.5), ("2", 7.0)]
}
