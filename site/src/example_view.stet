// Two small fields that show one list read from each end.
import ./canvas { Canvas }
import ./draw/geometry { Area, Point }
import ./draw/ox { draw_ox }
import ./draw/pen { Pen }
import ./draw/plots { draw_end, draw_marks, draw_ridge }
import ./rules/placements { Mark }
import ./rules/runs { End }

const frame = Area { left: -1.2, top: 0.0, width: 5.2, height: 2.0 }
const three_then_one: List<Mark> = [:blank, :blank, :sown, :sown, :sown, :blank, :sown, :blank]

const hairpin = List.filled_by(8, at => if at < 4 {
  Point(F64(at) + 0.5, 0.5)
} else {
  Point(7.5 - F64(at), 1.5)
})

pub view Example() {
  <div class="example">
    for start in End.all {
      <figure>
        <Canvas
          class="hairpin"
          aria-hidden="true"
          picture={start}
          draw={draw_example}
          area={frame}
        />
        <figcaption><strong>"3 1"</strong> ", from {start.letter}"</figcaption>
      </figure>
    }
  </div>
}

fn draw_example(pen: Pen, start: End) {
  draw_ridge(pen, hairpin)
  draw_marks(pen, if start == :a { hairpin } else { hairpin.reversed() }, three_then_one)
  for end in End.all {
    spot = Point(-0.55, if end == :a { 0.5 } else { 1.5 })
    if end == start {
      pen.placed(spot, 0.0, 1.1, () => draw_ox(pen, :east_west))
    } else {
      draw_end(pen, spot, end, :east_west, 0.36)
    }
  }
}
