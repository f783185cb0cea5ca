// What's kept from one visit to the next. A field is known here by its title.
import json { Json }
import ./farm { Place, fields }
import ./generator { Acreage }
import ./puzzle { Puzzle, keeps_to_soil }
import ./work { Work }

pub data Diary {
  works: Map<Text, Work> = Map(),
  sprouted: List<Text> = [],
  // This follows from the works, but only by generating every puzzle that's been played.
  half_done: List<Text> = [],
}

Diary is Json

pub fn Diary.work_in(self, place: Place, puzzle: Puzzle) -> Work {
  claim result.marks.size == puzzle.sowing.size and result.starts.size == puzzle.furrows.size
  claim keeps_to_soil(puzzle.land, result.marks)
  claim if @works.get(place.title()) is some(work) and work.suits(puzzle) {
    result == work
  } else {
    result == Work(puzzle)
  }

  if @works.get(place.title()) is some(work) and work.suits(puzzle) { work } else { Work(puzzle) }
}

// Records a move that turned the work that a tab had `seen` into `moved`. Another tab may have
// saved more in that field meanwhile.
pub fn Diary.record_move(edit self, place: Place, puzzle: Puzzle, seen: Work, moved: Work) {
  require seen.suits(puzzle) and moved.suits(puzzle)

  // A move that's made on the latest work is read back whole.
  claim if old @work_in(place, puzzle) == seen { @work_in(place, puzzle) == moved }

  // A mark only changes if the player saw it and changed it.
  claim every plot, mark in old @work_in(place, puzzle).marks {
    @work_in(place, puzzle).marks[plot] == mark
      or (seen.marks[plot] == mark and @work_in(place, puzzle).marks[plot] == moved.marks[plot])
  }

  claim only_differ_in(place, self, old self)

  latest = @work_in(place, puzzle)
  if latest != seen and puzzle.is_solved(latest.marks) { return }
  work = Work {
    marks: merged(latest.marks, seen.marks, moved.marks),
    starts: merged(latest.starts, seen.starts, moved.starts),
  }

  @record(place, puzzle, work)
}

fn merged<T: Copy + Equal>(latest: [T], seen: [T], moved: [T]) -> List<T> {
  List.filled_by(latest.size, at => if latest[at] == seen[at] { moved[at] } else { latest[at] })
}

// No other field loses its work, or gains or loses a tick.
spec fn only_differ_in(place: Place, a: Diary, b: Diary) -> Bool {
  every title: Text {
    if title != place.title() {
      a.works.get(title) == b.works.get(title)
        and a.sprouted.has(title) == b.sprouted.has(title)
        and a.half_done.has(title) == b.half_done.has(title)
    }
  }
}

// A field that has sprouted once stays ticked off, even if it's started over.
fn Diary.record(edit self, place: Place, puzzle: Puzzle, work: Work) {
  claim @works.get(place.title()) == work
  claim @has_sprouted(place) == (puzzle.is_solved(work.marks) or (old @sprouted).has(place.title()))
  claim @sprouted.has(place.title()) == @has_sprouted(place)
  claim @half_done.has(place.title()) == (work != Work(puzzle) and not puzzle.is_solved(work.marks))
  claim only_differ_in(place, self, old self)

  title = place.title()
  @works[title] = work
  if puzzle.is_solved(work.marks) and not @has_sprouted(place) { @sprouted.push(title) }
  @half_done.retain(other => other != title)
  if work.is_half_done(puzzle) { @half_done.push(title) }
}

pub fn Diary.has_sprouted(self, place: Place) -> Bool { @sprouted.has(place.title()) }

// This goes by the work itself, since an older diary has no `half_done`.
pub fn Diary.is_half_done(self, place: Place, puzzle: Puzzle) -> Bool {
  @work_in(place, puzzle).is_half_done(puzzle)
}

pub fn Diary.next_in_country(self, acreage: Acreage) -> Place {
  :open_country(acreage, @next_seed(acreage))
}

// Open country's fields are played in order.
fn Diary.next_seed(self, acreage: Acreage) -> u16 {
  var seed: u16 = 1
  while seed < u16.max_value() and @has_sprouted(:open_country(acreage, seed)) { seed += 1 }
  seed
}

// The fields of one size that the player can choose among. An earlier one is half done if it's
// being played again.
pub fn Diary.offered_in_country(self, acreage: Acreage) -> List<Place> {
  next = @next_seed(acreage)
  earlier = List.filled_by(next - 1, index => Place.open_country(acreage, u16(index + 1)))
  earlier.filter(place => @half_done.has(place.title())) + [Place.open_country(acreage, next)]
}

// The next field of the same kind that hasn't sprouted. After the farm comes open country.
pub fn Diary.next_after(self, place: Place) -> Place {
  match place {
    :open_country(acreage, _) => @next_in_country(acreage)
    :farm(index) => {
      onward = List.filled_by(fields.size, step => Place.farm((index + 1 + step) % fields.size))
      onward.first_where(other => not @has_sprouted(other)) else @next_in_country(:estate)
    }
  }
}
