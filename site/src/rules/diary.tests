test "saved work that doesn't suit its field is set aside" {
  goose_acre = Place.farm(1)
  puzzle = goose_acre.puzzle()
  var diary = Diary {}, work = Work(puzzle)
  work.marks[1] = :sown
  diary.works[goose_acre.title()] = work
  expect diary.work_in(goose_acre, puzzle) == work

  match each(0, 1, 2) {
    0 => work.marks.push(:sown)
    1 => work.starts.clear()
    else => work.marks[0] = :sown  // This plot is beyond the hedge.
  }

  diary.works[goose_acre.title()] = work
  expect diary.work_in(goose_acre, puzzle) == Work(puzzle)
}
