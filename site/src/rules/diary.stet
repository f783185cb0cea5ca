// What's kept from one visit to the next. A field is known here by its title.
import json { Json }
import ./farm { Place }
import ./puzzle { Puzzle }
import ./work { Work }

pub data Diary { works: Map<Text, Work> = Map() }
Diary is Json

pub fn Diary.work_in(self, place: Place, puzzle: Puzzle) -> Work {
  claim result.marks.size == puzzle.sowing.size and result.starts.size == puzzle.furrows.size

  if @works.get(place.title()) is some(work) and work.suits(puzzle) { work } else { Work(puzzle) }
}

pub fn Diary.record(edit self, place: Place, work: Work) { @works[place.title()] = work }
