// What it means for a furrow to match its list. A furrow is read here as a straight line of plots,
// from end A to end B, in which a sown plot is true.
import json { Json }

pub table End | letter: Str {
  a           | "A"
  b           | "B"
}

End is Json

// The definition that every claim is stated in: the lengths of a line's sown stretches, in order.
pub spec fn stretches(line: [Bool]) -> [Int] { stretches_before(line, 0) }

// The same, for a line that's followed directly by `open` more sown plots.
pub spec fn stretches_before(line: [Bool], open: Int) -> [Int] {
  // A search relies on these two to give up early.
  claim if open > 0 { result.size > 0 and result[result.size - 1] >= open }
  claim if open >= 0 { result.sum() + result.size - 1 <= line.size + open }

  closed: [Int] = if open > 0 { [open] } else { [] }
  is_sown = line.last() else return closed
  rest = line[..line.size - 1]
  if is_sown { stretches_before(rest, open + 1) } else { stretches_before(rest, 0) + closed }
}

// The rule of the puzzle. A list may have been written from either end.
pub spec fn obeys(line: [Bool], list: [Int]) -> Bool {
  stretches(line) == list or stretches(line) == list.reversed()
}

pub fn run_lengths(line: [Bool]) -> List<Int> {
  claim result == stretches(line)

  var lengths = List<Int>(), open = 0
  for at, is_sown in reverse line {
    invariant open >= 0 and stretches_before(line[..at], open) + lengths == stretches(line)

    if is_sown {
      open += 1
    } else if open > 0 {
      lengths.insert(0, open)
      open = 0
    }
  }

  if open > 0 { lengths.insert(0, open) }
  lengths
}

// The order in which a list's runs lie from A to B, if the oxen set out from `start`.
pub fn reading(list: [Int], start: End) -> List<Int> {
  if start == :a { list } else { list.reversed() }
}

// Such a list reads the same from both ends, so it has no direction to deduce.
pub fn is_symmetric(list: [Int]) -> Bool { list == list.reversed() }

pub fn matches_from(line: [Bool], list: [Int], start: End) -> Bool {
  run_lengths(line) == reading(list, start)
}

pub fn matches(line: [Bool], list: [Int]) -> Bool {
  claim result == obeys(line, list)

  matches_from(line, list, :a) or matches_from(line, list, :b)
}
