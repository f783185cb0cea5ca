// What the page calls things.
import ./rules/placements { Mark }
import ./rules/plowing { Team }

pub table team_name(team: Team) -> Str {
  :east_west   => "East–west"
  :north_south => "North–south"
}

pub fn spell_list(list: [Int]) -> Text { list.map(run => "{run}").join(" ") }

pub fn spell_marks(marks: [Mark]) -> Text { marks.map(mark => "{mark.name}").join(", ") }

pub fn describe_furrow(plots: Int, turns: Int) -> Text {
  winding = if turns == 0 { "no turns" } else { turns.with_noun("turn", "turns") }
  "{plots.with_noun("plot", "plots")}, {winding}"
}
