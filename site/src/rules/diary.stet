// What's kept from one visit to the next. A field is known here by its title.
import json { Json }
import ./farm { Place, fields }
import ./generator { Acreage }
import ./puzzle { Puzzle, keeps_to_soil }
import ./work { Work }

pub data Diary { works: Map<Text, Work> = Map(), sprouted: List<Text> = [] }
Diary is Json

pub fn Diary.work_in(self, place: Place, puzzle: Puzzle) -> Work {
  claim result.marks.size == puzzle.sowing.size and result.starts.size == puzzle.furrows.size
  claim keeps_to_soil(puzzle.land, result.marks)
  claim if @works.get(place.title()) is some(work) and work.suits(puzzle) { result == work }

  if @works.get(place.title()) is some(work) and work.suits(puzzle) { work } else { Work(puzzle) }
}

// A field that has sprouted once stays ticked off, even if it's started over.
pub fn Diary.record(edit self, place: Place, work: Work, is_solved: Bool) {
  claim @works.get(place.title()) == work
  claim @has_sprouted(place) == (is_solved or old @has_sprouted(place))

  // No other field loses its work, or gains or loses a tick.
  claim every title: Text {
    if title != place.title() {
      @works.get(title) == (old @works).get(title)
        and @sprouted.has(title) == (old @sprouted).has(title)
    }
  }

  @works[place.title()] = work
  if is_solved and not @has_sprouted(place) { @sprouted.push(place.title()) }
}

pub fn Diary.has_sprouted(self, place: Place) -> Bool { @sprouted.has(place.title()) }

// Open country's fields are played in order, so one that's left half done is easy to find again.
pub fn Diary.next_in_country(self, acreage: Acreage) -> Place {
  var seed: u16 = 1
  while seed < u16.max_value() and @has_sprouted(:open_country(acreage, seed)) { seed += 1 }
  :open_country(acreage, seed)
}

// The next field of the same kind that hasn't sprouted. After the farm comes open country.
pub fn Diary.next_after(self, place: Place) -> Place {
  match place {
    :open_country(acreage, _) => @next_in_country(acreage)
    :farm(index) => {
      onward = List.filled_by(fields.size, step => Place.farm((index + 1 + step) % fields.size))
      onward.first_where(other => not @has_sprouted(other)) else @next_in_country(:estate)
    }
  }
}
