import ../rules/farm { Place, fields }
import ../rules/generator { Acreage }

fn overlap(a: Area, b: Area) -> Bool {
  a.left < b.right() and b.left < a.right() and a.top < b.bottom() and b.top < a.bottom()
}

fn has_clear_signs(puzzle: Puzzle) -> Bool {
  boards = puzzle.furrows.map(furrow => sign_for(puzzle.land, furrow).board)
  boards.all(board => boards.count(other => overlap(board, other)) == 1)
}

test "every furrow of the farm has a sign that no other covers" {
  expect has_clear_signs(Place.farm(each(0..fields.size)).puzzle())
}

test "so has every furrow in open country" {
  acreage = each(Acreage.croft, Acreage.meadow, Acreage.estate)
  expect has_clear_signs(Place.open_country(acreage, u16(each(0..25))).puzzle())
}

test "the arms of the Horseshoe have their signs on opposite sides" {
  puzzle = Place.farm(3).puzzle()
  expect sign_for(puzzle.land, puzzle.furrows[0]).gate == Point(0.0, 1.5)
  expect sign_for(puzzle.land, puzzle.furrows[1]).gate == Point(7.0, 1.5)
}
