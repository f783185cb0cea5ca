// What the page calls things.
import ./rules/furrows { Furrow }
import ./rules/land { Land }
import ./rules/nudges { Nudge }
import ./rules/placements { Mark }
import ./rules/plowing { Team }
import ./rules/runs { End, is_symmetric }
import ./rules/small_hints { SmallHint }
import ./rules/ways { Way, WayCounts }

pub table team_name(team: Team) -> Str {
  :east_west   => "East–west"
  :north_south => "North–south"
}

pub fn spell_list(list: [Int]) -> Text { list.map(run => "{run}").join(" ") }

// In a sentence, no-break spaces keep a list on one line.
fn unbroken(list: [Int]) -> Text { spell_list(list).replace(" ", "\u{a0}") }

pub fn spell_marks(marks: [Mark]) -> Text { marks.map(mark => "{mark.name}").join(", ") }

pub fn describe_plot(land: Land, plot: Int, marks: [Mark]) -> Text {
  "Row {land.row(plot) + 1}, column {land.column(plot) + 1}: {marks[plot].name}"
}

pub fn strip_heading(team: Team) -> Text { "{team_name(team)} furrow, straightened" }

// North–south is the longer of the teams' names.
pub const longest_strip_heading = strip_heading(:north_south)

pub fn describe_furrow(plots: Int, turns: Int) -> Text {
  winding = if turns == 0 { "no turns" } else { turns.with_noun("turn", "turns") }
  "{plots.with_noun("plot", "plots")}, {winding}"
}

// No furrow has more than 20 plots, which is twice the widest field's width. It turns twice at
// most, so "no turns" is the longest that can be said of its turns.
pub const longest_furrow_description = describe_furrow(20, 0)

// The ways are counted from before the hint filled in `filled` plots.
pub fn explain_hint(furrow: Furrow, counts: WayCounts, filled: Int) -> Text {
  fit = match (counts.from_a, counts.from_b) {
    _ if is_symmetric(furrow.list) =>
      "reads the same from both ends, and fits {ways(counts.in_all)}"
    (from_a, 0) => "can’t start at B any more, and fits {ways(from_a)} from A"
    (0, from_b) => "can’t start at A any more, and fits {ways(from_b)} from B"
    (from_a, from_b) => "fits {ways(from_a)} from A and {ways(from_b)} from B"
  }

  plots = if filled == 1 { "the ringed plot" } else { "the {filled} ringed plots" }
  "The list {unbroken(furrow.list)} {fit}. {agreement(counts.in_all)} {plots}."
}

pub fn explain_small_hint(furrow: Furrow, given: SmallHint) -> Text {
  start = if is_symmetric(furrow.list) { none } else { given.start }
  from = if start is some(end) { " from {end.letter}" } else { "" }
  verdict = "The ringed plot is {given.marks[given.plot].name} in {each_of(given.ways)}."
  "The list {unbroken(furrow.list)} fits {ways(given.ways)}{from}. {verdict}"
}

pub fn explain_nudge(furrow: Furrow, given: Nudge) -> Text {
  name = "{team_name(furrow.team).lower_ascii()} furrow listed {unbroken(furrow.list)}"
  plots = given.plots.with_noun("plot", "plots")
  "Try the {name}. It has {ways(given.ways)} left, and {plots} can be settled."
}

fn ways(count: Int) -> Text { count.with_noun("way", "ways") }

table agreement(count: Int) -> Str {
  1    => "That settles"
  2    => "Both agree on"
  else => "They all agree on"
}

table each_of(count: Int) -> Str {
  1    => "that one"
  2    => "both"
  else => "all of them"
}

pub fn explain_mistake(furrow: Furrow) -> Text {
  "There’s a wrong mark in the furrow listed {unbroken(furrow.list)}. Find it before you go on."
}

pub fn describe_way(way: Way, position: Int, count: Int) -> Text {
  start = way.start?.letter else "either end"
  "Way {(position + 1).with_commas()} of {count.with_commas()}, from {start}"
}

// No way is shown, so any that fit the marks are from the end that isn't noted.
pub fn explain_no_way(fitting: [Way]) -> Text {
  other = fitting.first()?.start else return "No way fits these marks"
  only_left_from(other, fitting.size)
}

fn only_left_from(end: End, count: Int) -> Text {
  noted = if end == :a { End.b } else { End.a }
  "No way from {noted.letter}, but {count.with_noun("is", "are")} left from {end.letter}"
}

// That sentence is the longest caption, and no furrow has as many as 10,000 ways from one end.
pub const longest_caption = only_left_from(:b, 9999)

pub fn describe_row(end: End, agreed: List<Mark>?) -> Text {
  row = agreed else return "{end.letter} is ruled out"
  plots = row.map(mark => if mark == :blank { "undecided" } else { "{mark.name}" })
  "In all the ways from {end.letter}: {plots.join(", ")}"
}
