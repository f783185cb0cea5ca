// The parts of a field that never change: its soil, its hedges and the pasture around it.
import ../rules/land { Land, compass }
import ../rules/puzzle { Puzzle }
import ./geometry { Area, Point, middle_of, noise }
import ./pen { Pen }
import ./signs { sign_for, whole_scene }

pub fn draw_scenery(pen: Pen, puzzle: Puzzle) {
  land = puzzle.land
  draw_pasture(pen, whole_scene(puzzle))
  for furrow in puzzle.furrows {
    sign = sign_for(land, furrow)
    pen.line([sign.board.middle(), sign.gate], 0.2, "#e3d6a0")
    pen.dotted_line([sign.board.middle(), sign.gate], 0.06, "#a08850")
  }

  draw_enclosure(pen, land)
}

pub fn draw_enclosure(pen: Pen, land: Land) {
  draw_ponds(pen, land)
  pen.squares(land.plots().map(plot => middle_of(land, plot)), 1.4, "#3f2a1b")
  draw_hedge(pen, bushes(land))
}

// Ground that has soil on every side of it is a pond.
fn draw_ponds(pen: Pen, land: Land) {
  var water = List<Point>()
  for plot, is_soil in land.is_soil {
    if not is_soil and compass.all(step => land.next_soil(plot, step) is not none) {
      water.push(middle_of(land, plot))
    }
  }

  pen.squares(water, 1.0, "#6fb1c4")
  for middle in water {
    lily = middle.toward(water[0].toward(water[water.size - 1], 0.5), 0.5).jittered(4, 0.25)
    pen.disc(lily, 0.1, "#4f9a55")
    if noise(middle, 3) < 0.6 { pen.disc(lily.plus(0.02, -0.02), 0.045, "#ffe3ee") }
  }
}

fn draw_pasture(pen: Pen, scene: Area) {
  for tuft in 0..(scene.width * scene.height * 0.8).to_int_clamped(0, 400) {
    seed = Point(F64(tuft), scene.width)
    root = Point(
      scene.left + 0.2 + noise(seed, 0) * (scene.width - 0.4),
      scene.top + 0.2 + noise(seed, 1) * (scene.height - 0.4),
    )

    pen.line(
      [root.plus(-0.06, -0.09), root, root.plus(0.0, -0.13), root, root.plus(0.07, -0.08)],
      0.022,
      "#5f8a3c88",
    )
    if tuft % 4 == 0 {
      pen.disc(root.plus(0.0, -0.14), 0.045, "#fffbea")
      pen.disc(root.plus(0.0, -0.14), 0.018, "#eab630")
    }
  }
}

// Bushes stand just outside each side of a plot that has no soil beyond it.
fn bushes(land: Land) -> List<Point> {
  var found = List<Point>()
  for plot in land.plots() {
    for step in compass {
      if land.neighbor(plot, step) is not none { continue }
      (east, south) = (F64(step.east), F64(step.south))
      for along in [-0.75, -0.5, -0.25, 0.0, 0.25, 0.5] {
        bush = middle_of(land, plot).plus(0.75 * east - along * south, 0.75 * south + along * east)
        if is_clear_of_soil(land, bush) and not found.has(bush) { found.push(bush) }
      }
    }
  }

  found
}

fn is_clear_of_soil(land: Land, bush: Point) -> Bool {
  land.plots().all(plot => {
    middle = middle_of(land, plot)
    max((middle.x - bush.x).abs(), (middle.y - bush.y).abs()) > 0.7
  })
}

// Each layer is finished before the next, so that the bushes grow together.
fn draw_hedge(pen: Pen, hedge: [Point]) {
  for bush in hedge { pen.disc(bush.plus(0.02, 0.03), 0.28, "#24401c50") }
  for bush in hedge {
    pen.disc(bush.jittered(1, 0.07), 0.18 + 0.06 * noise(bush, 0), "#2f5526")
  }

  for bush in hedge {
    pen.disc(bush.jittered(2, 0.12).plus(-0.02, -0.03), 0.14, "#437230")
  }

  for bush in hedge {
    pen.disc(bush.jittered(3, 0.16).plus(-0.04, -0.06), 0.04 + 0.05 * noise(bush, 1), "#5f9140")
    if noise(bush, 9) < 0.22 { pen.disc(bush.jittered(5, 0.26), 0.026, "#fdf1ec") }
  }
}
