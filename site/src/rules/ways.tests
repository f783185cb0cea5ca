import ./helpers { line, marks }
import ./runs { run_lengths }

fn way(picture: Str, start: End?) -> Way { Way { line: line(picture), start } }

test "ways from A come first, and each end's begin packed against it" {
  expect all_ways([5, 1], marks("........")) == [
    way("#####x#x", :a), way("#####xx#", :a), way("x#####x#", :a),
    way("x#x#####", :b), way("#xx#####", :b), way("#x#####x", :b),
  ]
}

test "marks and a noted start each narrow the ways" {
  left = all_ways([5, 1], marks("x......."))
  expect left == [way("x#####x#", :a), way("x#x#####", :b)]
  expect narrowed(left, :b) == [way("x#x#####", :b)]
  expect all_ways([5, 1], marks("x..x....")) == []
}

test "a list that reads the same from both ends has each way once, whichever start is noted" {
  expect narrowed(all_ways([1, 1], marks("....")), each(none, some(End.a), some(End.b)))
    == [way("#x#x", none), way("#xx#", none), way("x#x#", none)]
}

test "each end's row has what its own ways agree on" {
  expect agreed_from(all_ways([5, 1], marks("........")), :b) == marks("...####.")
  expect agreed_from(all_ways([5, 1], marks("##......")), :a) == marks("#####x..")
  expect agreed_from(all_ways([5, 1], marks("##......")), :b) is none
}

expect all_ways([], marks("..")) == [way("xx", none)]
expect [stepped(0, -1, 6), stepped(2, 1, 6), stepped(5, 1, 6), stepped(0, 1, 1)] == [5, 3, 0, 0]

// Tries every way to sow the furrow as it's seen from one end, and orders them by where each run
// begins.
fn slow_lines(list: [Int], known: [Mark], end: End) -> List<List<Bool>> {
  positions = List.filled_by(known.size, at => Int(at))
  List
    .filled_by(1 << known.size, bits => positions.map(at => ((bits >> at) & 1) == 1))
    .filter(seen => run_lengths(seen) == list)
    .sorted_by(seen => positions.filter(at => seen[at] and (at == 0 or not seen[at - 1])))
    .map(seen => if end == :a { seen } else { seen.reversed() })
    .filter(plots => positions.all(at => known[at] != (if plots[at] { Mark.bare } else { :sown })))
}

fn slow_ways(list: [Int], known: [Mark], noted: End?) -> List<Way> {
  if list == list.reversed() {
    return slow_lines(list, known, :a).map(plots => Way { line: plots, start: none })
  }

  End.all.filter(end => noted is none or noted == end).flat_map(end => {
    slow_lines(list, known, end).map(plots => Way { line: plots, start: end })
  })
}

type ShortFurrow = List<(Bool, Mark)> where it.size <= 9

test "the ways, their order and their counts are those that trying everything gives" (
  furrow: ShortFurrow,
  noted: End?,
) {
  list = run_lengths(furrow.map(plot => plot.0))

  // Marks at random seldom leave many ways, so it's also tried with the right ones alone, and none.
  right = furrow.map(((is_sown, mark)) => if mark.allows(is_sown) { mark } else { :blank })
  for known in [furrow.map(plot => plot.1), right, furrow.map(_ => Mark.blank)] {
    expect narrowed(all_ways(list, known), noted) == slow_ways(list, known, noted)
    expect count_ways(list, known) == WayCounts {
      from_a: slow_ways(list, known, :a).size,
      from_b: slow_ways(list, known, :b).size,
      in_all: slow_ways(list, known, none).size,
    }
  }
}
