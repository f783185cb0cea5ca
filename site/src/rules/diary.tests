test "saved work that doesn't suit its field is set aside" {
  goose_acre = Place.farm(1)
  puzzle = goose_acre.puzzle()
  var diary = Diary {}, work = Work(puzzle)
  work.marks[1] = :sown
  diary.works[goose_acre.title()] = work
  expect diary.work_in(goose_acre, puzzle) == work

  match each(0, 1, 2) {
    0 => work.marks.push(:sown)
    1 => work.starts.clear()
    else => work.marks[0] = :sown  // This plot is beyond the hedge.
  }

  diary.works[goose_acre.title()] = work
  expect diary.work_in(goose_acre, puzzle) == Work(puzzle)
}

test "the next field is one that hasn't sprouted" {
  diary = Diary { sprouted: ["Kitchen Plot", "Goose Acre", "World's End", "Croft no. 1"] }
  expect diary.next_after(:farm(0)) == :farm(2)
  expect diary.next_after(:farm(11)) == :farm(2)
  expect diary.next_after(:open_country(:croft, 1)) == :open_country(:croft, 2)
  expect Diary { sprouted: fields.map(field => field.name) }.next_after(:farm(4))
    == :open_country(:estate, 1)
}
