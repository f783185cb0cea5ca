import ./helpers { marks }

fn sweep_first_four(picture: Str, tool: Mark) -> List<Mark> {
  before = marks(picture)
  Stroke { ..Stroke(before, 0, tool), plots: [0, 1, 2, 3] }.applied_to(before)
}

expect sweep_first_four(".x#..", :sown) == marks("#x##.")
expect sweep_first_four(".x#..", :bare) == marks("xx#x.")
expect sweep_first_four("#x#.#", :sown) == marks(".x..#")
expect sweep_first_four("xx#.x", :sown) == marks("####x")
