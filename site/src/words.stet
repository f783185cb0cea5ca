// What the page calls things.
import ./rules/plowing { Team }

pub table team_name(team: Team) -> Str {
  :east_west   => "East–west"
  :north_south => "North–south"
}

pub fn spell_list(list: [Int]) -> Text { list.map(run => "{run}").join(" ") }
