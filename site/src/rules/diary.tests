import ./placements { Mark }

test "saved work that doesn't suit its field is set aside" {
  goose_acre = Place.farm(1)
  puzzle = goose_acre.puzzle()
  var diary = Diary {}, work = Work(puzzle)
  work.marks[1] = :sown
  diary.works[goose_acre.title()] = work
  expect diary.work_in(goose_acre, puzzle) == work

  match each(0, 1, 2) {
    0 => work.marks.push(:sown)
    1 => work.starts.clear()
    else => work.marks[0] = :sown  // This plot is beyond the hedge.
  }

  diary.works[goose_acre.title()] = work
  expect diary.work_in(goose_acre, puzzle) == Work(puzzle)
}

test "the next field is one that hasn't sprouted" {
  diary = Diary { sprouted: ["Kitchen Plot", "Goose Acre", "World's End", "Croft no. 1"] }
  expect diary.next_after(:farm(0)) == :farm(2)
  expect diary.next_after(:farm(11)) == :farm(2)
  expect diary.next_after(:open_country(:croft, 1)) == :open_country(:croft, 2)
  expect Diary { sprouted: fields.map(field => field.name) }.next_after(:farm(4))
    == :open_country(:estate, 1)
}

type Deed = solve | start_over | cross_off | note_start | choose(card: u8)
type Deeds = List<Deed> where it.size <= 20

test "open country offers its next field, and each that was left half done" (deeds: Deeds) {
  var diary = Diary {}, here = Place.open_country(:croft, 1), half_done = Set<Text>()
  for deed in deeds {
    puzzle = here.puzzle()
    var work = Work(puzzle)
    match deed {
      :solve => work.marks = puzzle.sowing.map(is_sown => if is_sown { Mark.sown } else { :blank })
      :start_over => {}
      :cross_off => work.marks[puzzle.land.plots()[0]] = :bare
      :note_start => work.starts[0] = :a
      :choose(card) => {
        cards = diary.offered_in_country(:croft)
        here = cards[card % cards.size]
        continue
      }
    }

    diary.record_move(here, puzzle, diary.work_in(here, puzzle), work)
    _ = half_done.swap_remove(here.title())
    if deed is :cross_off | :note_start { _ = half_done.add(here.title()) }
    var wanted = copy half_done
    _ = wanted.add(diary.next_in_country(:croft).title())
    expect Set.of(diary.offered_in_country(:croft).map(place => place.title())) == wanted
  }
}
