// The fields that there are to play: the farm's own, from easiest to hardest, and open country.
import json { Json }
import ./generator { Acreage, generate }
import ./land { read_map }
import ./puzzle { Puzzle }

pub type Crop = wheat | poppies | sunflowers | lavender | cabbages | pumpkins

// A field of the farm is known by its position in `fields`.
pub type FieldIndex = Int where 0 <= it < fields.size
pub type Place = farm(index: FieldIndex) | open_country(acreage: Acreage, seed: u16)
Place is Json

pub fn Place.title(self) -> Text {
  match self {
    :farm(index) => fields[index].name
    :open_country(acreage, seed) => "{acreage.title} no. {seed}"
  }
}

pub fn Place.crop(self) -> Crop {
  match self {
    :farm(index) => fields[index].crop
    :open_country(_, seed) => Crop.all[seed % Crop.all.size]
  }
}

pub fn Place.puzzle(self) -> Puzzle {
  match self {
    :farm(index) => {
      (land, sowing) = read_map(fields[index].map)
      Puzzle.of(land, sowing, 2 * land.width, u64(index)) else panic("the farm's fields are fair")
    }
    :open_country(acreage, seed) => generate(acreage, seed)
  }
}

pub data Field { name: Text, crop: Crop, map: Text }

pub const fields: List<Field> = [
  Field {
    name: "Kitchen Plot",
    crop: :cabbages,
    map: """
      #.#.
      ####
      #..#
      ###.
      """,
  },
  Field {
    name: "Goose Acre",
    crop: :wheat,
    map: """
      ~..##
      ~##.#
      ##...
      #.#.#
      #.#~~
      """,
  },
  Field {
    name: "Parson's Piece",
    crop: :poppies,
    map: """
      ~~.#..
      ~~####
      #.#.##
      #####.
      #...~~
      ##..~~
      """,
  },
  Field {
    name: "The Horseshoe",
    crop: :sunflowers,
    map: """
      #.#~.#.
      ..#~.##
      .##~###
      ###.##.
      ###.##.
      ...#.##
      """,
  },
  Field {
    name: "Cross Close",
    crop: :lavender,
    map: """
      ~~..##~~
      ~~#.##~~
      ###..##.
      .###...#
      ..##.###
      ##.###.#
      ~~##.#~~
      ~~.###~~
      """,
  },
  Field {
    name: "Jacob's Ladder",
    crop: :pumpkins,
    map: """
      #...~~~~
      ###.~~~~
      #.#.##~~
      ##..##~~
      #...####
      ##.....#
      .#...#.#
      ##.#####
      """,
  },
  Field {
    name: "Dewpond Field",
    crop: :wheat,
    map: """
      .#..##.#
      #.######
      ##......
      ##.~~###
      #..~~..#
      .###..##
      ...#####
      .###....
      """,
  },
  Field {
    name: "Crooked Lands",
    crop: :poppies,
    map: """
      ##.~##..##
      ###~.#..#.
      ###~##....
      .....#.###
      .##..#.#.#
      ...###~###
      #.#..#~###
      ####..~.##
      """,
  },
  Field {
    name: "Sweetheart Leys",
    crop: :lavender,
    map: """
      .###~~..##
      ...#~~#.##
      ..##~~#..#
      #...####..
      ##.###..##
      #...##..##
      ~######.#~
      ~#.#.##.#~
      """,
  },
  Field {
    name: "Hare's Form",
    crop: :cabbages,
    map: """
      ~~##.#.#~~
      ~~####.#~~
      .####..#.#
      ..##..#...
      ~~~~#.##..
      .######.##
      ....######
      ~~.#.#####
      ~~##..##.#
      """,
  },
  Field {
    name: "Hungry Hill",
    crop: :pumpkins,
    map: """
      ~~~###..##
      ~~~#####.#
      .###.###..
      #.#..###..
      #.#.~~.###
      #...~~##..
      ...####.#.
      ..###.##.#
      ...####~~~
      #.#####~~~
      """,
  },
  Field {
    name: "World's End",
    crop: :sunflowers,
    map: """
      ~##.#~.###
      ~##.#~..##
      #..#.~#.##
      ###.##..##
      #....#####
      #...#####.
      .##.##..##
      .###.#...#
      ~~##.#..~~
      ~~#####.~~
      """,
  },
]
