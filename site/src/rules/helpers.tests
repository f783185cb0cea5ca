// Tests write a furrow as a picture, in which # is sown, x is bare and a dot is blank or unsown.
import ./hints { hint }
import ./land { read_map }
import ./placements { Mark }
import ./puzzle { Puzzle }

pub fn line(picture: Str) -> List<Bool> { picture.bytes.map(plot => plot == '#') }

pub fn marks(picture: Str) -> List<Mark> { picture.bytes.map(read_mark) }

table read_mark(plot: u8) -> Mark {
  '#'  => :sown
  'x'  => :bare
  else => :blank
}

pub fn puzzle_from(map: Str, reach: Int) -> Puzzle? {
  (land, sowing) = read_map(map)
  Puzzle.of(land, sowing, reach, 1)
}

pub fn is_solved_by_hints(puzzle: Puzzle) -> Bool {
  var known = List.filled(puzzle.land.size(), Mark.blank)
  while hint(puzzle, known, 0) is some(:forced(_, hinted)) { known = hinted }
  puzzle.is_solved(known)
}

// The puzzle's map, as `read_map` takes it, but with a space between rows.
pub fn map_of(puzzle: Puzzle) -> Text {
  rows = puzzle.land.rows().map(row => row.map(plot => symbol(plot, puzzle.sowing)).join(""))
  rows.join(" ")
}

fn symbol(plot: Int?, sowing: [Bool]) -> Text {
  soil = plot else return "~"
  if sowing[soil] { "#" } else { "." }
}
