import ./generator { effort, longest_list }
import ./helpers { is_solved_by_hints }

test "hints alone finish each field of the farm, and its lists fit their signs" {
  puzzle = Place.farm(each(0..fields.size)).puzzle()
  expect is_solved_by_hints(puzzle)
  expect puzzle.furrows.all(furrow => 1 <= furrow.list.size <= longest_list)
}

test "the farm's fields never get easier" {
  efforts = List.filled_by(fields.size, index => effort(Place.farm(index).puzzle()))
  expect efforts == efforts.sorted()
}

expect Place.open_country(:croft, 41).title() == "Croft no. 41"
