import ./rules/farm { Place, fields }
import ./rules/generator { Acreage }
import ./rules/helpers { marks }
import ./rules/ways { count_ways }

fn explained(list: [Int], picture: Str, filled: Int) -> Text {
  furrow = Furrow { team: :east_west, plots: [0, 1, 2, 3, 4], list }
  explain_hint(furrow, count_ways(list, marks(picture)), filled)
}

expect explained([3], ".....", 1)
  == "The list 3 reads the same from both ends, and fits 3 ways. They all agree on the ringed plot."

expect explained([3, 1], ".#...", 4)
  == "The list 3\u{a0}1 can’t start at B any more, and fits 1 way from A. That settles the 4 ringed plots."

expect explained([2, 1], "#x...", 1)
  == "The list 2\u{a0}1 can’t start at A any more, and fits 2 ways from B. Both agree on the ringed plot."

test "a list can't break across lines in any advice" {
  furrow = Furrow { team: :east_west, plots: [0, 1, 2, 3, 4, 5], list: [2, 1, 1] }
  small = SmallHint { furrow: 0, start: none, ways: 2, plot: 0, marks: marks("#.....") }
  for said in [
    explain_hint(furrow, count_ways(furrow.list, marks("......")), 2),
    explain_nudge(furrow, Nudge { furrow: 0, ways: 2, plots: 2 }),
    explain_small_hint(furrow, small),
    explain_mistake(furrow),
  ] {
    expect said.contains(" 2\u{a0}1\u{a0}1")
  }
}

expect describe_furrow(1, 0) == "1 plot, no turns"
expect explain_no_way([Way { line: [true], start: :b }]) == "No way from A, but 1 is left from B"

test "no heading, description or caption has more letters than the one that keeps its room" {
  expect Team.all.all(
    team => strip_heading(team).char_count() <= longest_strip_heading.char_count()
  )

  widths = List.filled_by(fields.size, index => Int(Place.farm(index).puzzle().land.width))
    + Acreage.all.map(acreage => acreage.side)
  for width in widths {
    for turns in 0..=2 {
      expect describe_furrow(2 * width, turns).char_count()
        <= longest_furrow_description.char_count()
    }
  }

  expect describe_way(Way { line: [], start: none }, 9998, 9999).char_count()
    <= longest_caption.char_count()
}
