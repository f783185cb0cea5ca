// A furrow's placements as the player steps through them. Nothing here is given the answer.
import ./furrows { Furrow }
import ./placements { Mark, Placements, common_mark, fits, is_placement, placements }
import ./runs { End, is_symmetric, stretches }

// The line runs from A to B. It has no start if its list reads the same from either end.
pub data Way { line: List<Bool>, start: End? }

pub fn Way.marks(self) -> List<Mark> {
  @line.map(is_sown => if is_sown { Mark.sown } else { :bare })
}

// The field's marks, with each of the furrow's blank plots sown or crossed off as this way has it.
pub fn Way.sown_in(self, furrow: Furrow, marks: [Mark]) -> List<Mark> {
  require furrow.lies_within(marks.size) and @line.size == furrow.plots.size
  claim result.size == marks.size
  claim every at, plot in furrow.plots {
    if marks[plot] == :blank and furrow.plots.all_distinct(other => other) {
      result[plot] == if @line[at] { Mark.sown } else { :bare }
    }
  }

  // No mark is lost, and none is made outside the furrow.
  claim every plot, mark in marks {
    if mark != :blank or not furrow.plots.has(plot) { result[plot] == mark }
  }

  var sown: List<Mark> = marks
  for at, mark in @marks() {
    if marks[furrow.plots[at]] == :blank { sown[furrow.plots[at]] = mark }
  }

  sown
}

// Those from A come first. Within an end, a way comes earlier if its runs lie nearer that end.
pub fn all_ways(list: [Int], marks: [Mark]) -> List<Way> {
  // Each placement is there just once, and nothing else is.
  claim every line: List<Bool> {
    (any way in result { way.line == line }) == is_placement(line, list, marks)
  }

  claim result.all_distinct(way => way.line)
  claim every way in result {
    (way.start != :b) == (stretches(way.line) == list)
      and (way.start != :a) == (stretches(way.line) == list.reversed())
  }

  // The search works back from B, so that end's placements are in order already.
  Placements { from_a, from_b } = take placements(list, marks)
  nearest_a_first = from_a.sorted().reversed()
  if is_symmetric(list) {
    return nearest_a_first.map(line => Way { line, start: none })
  }

  nearest_a_first.map(line => Way { line, start: :a }) + from_b.map(line => Way { line, start: :b })
}

// A symmetric list has the same ways from both ends, and `in_all` counts each of them once.
pub data WayCounts { from_a: Int, from_b: Int, in_all: Int }

pub fn count_ways(list: [Int], marks: [Mark]) -> WayCounts {
  found = placements(list, marks)
  (from_a, from_b) = (Int(found.from_a.size), Int(found.from_b.size))
  WayCounts { from_a, from_b, in_all: if is_symmetric(list) { from_a } else { from_a + from_b } }
}

// The ways that are left if the oxen set out from the noted end.
pub fn narrowed(ways: [Way], noted: End?) -> List<Way> {
  ways.filter(way => noted is none or way.start is none or way.start == noted)
}

// What all of one end's ways say of each plot. A plot is blank where two of them differ, and the
// result is none if that end is ruled out.
pub fn agreed_from(ways: [Way], end: End) -> List<Mark>? {
  require ways.all(way => way.line.size == ways[0].line.size)

  spec its_own = ways.filter(way => way.start is none or way.start == end)
  claim (result is none) == (its_own.size == 0)
  claim if result is some(row) {
    row.size == its_own[0].line.size and every at, mark in row {
      (mark == :sown) == (every way in its_own { way.line[at] })
        and (mark == :bare) == (every way in its_own { not way.line[at] })
    }
  }

  lines = narrowed(ways, end).map(way => way.line)
  first = try lines.first()
  List.filled_by(first.size, at => common_mark(lines, at))
}

// The position that's `distance` ways further on, which wraps around at both ends.
pub fn stepped(position: Int, distance: Int, count: Int) -> Int {
  require 0 <= position < count
  claim 0 <= result < count
  claim if distance == 1 {
    result == if position == count - 1 { 0 } else { position + 1 }
  }

  claim if distance == -1 {
    result == if position == 0 { count - 1 } else { position - 1 }
  }

  (position + distance).floor_mod(count)
}

spec fn lies_from(end: End, line: [Bool], list: [Int], marks: [Mark]) -> Bool {
  fits(line, marks) and stretches(line) == if end == :a { list } else { list.reversed() }
}

// There's a step for every way that the marks and the noted start allow, once, and for nothing
// else.
pub proof fn the_ways_to_step_through(list: [Int], marks: [Mark], noted: End?, line: List<Bool>) {
  spec offered = narrowed(all_ways(list, marks), noted)
  claim (any way in offered { way.line == line }) == (any end: End {
    (noted is none or noted == end) and lies_from(end, line, list, marks)
  })

  claim offered.all_distinct(way => way.line)
}
