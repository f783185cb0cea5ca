import codec
import sha256 { sha256 }
import ./generator { effort, longest_list }
import ./helpers { is_solved_by_hints, map_of }

test "hints alone finish each field of the farm, and its lists fit their signs" {
  puzzle = Place.farm(each(0..fields.size)).puzzle()
  expect is_solved_by_hints(puzzle)
  expect puzzle.furrows.all(furrow => 1 <= furrow.list.size <= longest_list)
}

test "no furrow on the farm is more than twice as long as its field is wide" {
  puzzle = Place.farm(each(0..fields.size)).puzzle()
  expect puzzle.furrows.all(furrow => furrow.plots.size <= 2 * puzzle.land.width)
}

test "the farm's fields never get easier" {
  efforts = List.filled_by(fields.size, index => effort(Place.farm(index).puzzle()))
  expect efforts == efforts.sorted()
}

expect Place.open_country(:croft, 41).title() == "Croft no. 41"

test "no two fields share a title" {
  var titles = Set.of(fields.map(field => field.name))
  for acreage in Acreage.all {
    for seed in 0..65536 {
      _ = titles.add(Place.open_country(acreage, u16(seed)).title())
    }
  }

  expect titles.size == fields.size + 65536 * Acreage.all.size
}

// A digest of the titles, and of all that gives saved work its meaning under each: the land, the
// sowing, and the furrows in their order.
fn fingerprint(places: [Place]) -> Text {
  var text = ""
  for place in places {
    puzzle = place.puzzle()
    text.add("{place.title()}\n{map_of(puzzle)}\n")
    for furrow in puzzle.furrows {
      text.add("{Int(furrow.team)}: {spelled(furrow.plots)}: {spelled(furrow.list)}\n")
    }
  }

  codec.hex(sha256(text)[..6])
}

fn spelled(numbers: [Int]) -> Text { numbers.map(number => "{number}").join(" ") }

// Saved work is found by its field's title. If a test from here on fails, players' marks would lie
// on a different puzzle. So don't just paste in the new answer: change the title as well.

test "each title on the farm keeps its puzzle, and its place" {
  places = List.filled_by(fields.size, index => Place.farm(index))
  expect places.map(place => "{place.title()} {fingerprint([place])}") == [
    "Kitchen Plot 1c3ade05de79",
    "Goose Acre 0dc193131977",
    "Parson's Piece eda099bbca65",
    "The Horseshoe 36acad4580c3",
    "Cross Close a5ed3e1acbc2",
    "Jacob's Ladder 40fdf4b9f089",
    "Dewpond Field 051910009d89",
    "Crooked Lands 15d3c2c6da58",
    "Sweetheart Leys 92ef71e84887",
    "Hare's Form 19272823fe3d",
    "Hungry Hill e5b88556b480",
    "World's End 809d320590c2",
  ]
}

test "each title in open country keeps its puzzle" {
  (acreage, expected) = each(
    (Acreage.croft, "49e85aadde02"),
    (Acreage.meadow, "d025981a1b6c"),
    (Acreage.estate, "a3035aa35c4f"),
  )

  // The fields are played in order, so the first ones matter most.
  seeds = List.filled_by(60, index => u16(index + 1)) + [256, 1000, 65535]
  expect fingerprint(seeds.map(seed => Place.open_country(acreage, seed))) == expected
}

expect map_of(Place.open_country(:croft, 1).puzzle()) == "~~##~~ ####~~ ###.## .####. ~...#. ~###.#"
