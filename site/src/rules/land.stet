// The shape of a field. Its plots are numbered row by row, from the northwest corner of the
// rectangle around it, and a hedge stands wherever soil meets anything else.

// A move of so many plots east and south.
pub data Step { east: Int, south: Int }

pub const compass: List<Step> = [
  Step { east: 0, south: -1 },
  Step { east: 1, south: 0 },
  Step { east: 0, south: 1 },
  Step { east: -1, south: 0 },
]

pub fn Step.back(self) -> Step { Step { east: -@east, south: -@south } }

pub data Land { width: Int, is_soil: List<Bool> } where width > 0 and is_soil.size % width == 0

pub fn Land.size(self) -> Int { @is_soil.size }
pub fn Land.height(self) -> Int { @size() / @width }
pub fn Land.column(self, plot: Int) -> Int { plot % @width }
pub fn Land.row(self, plot: Int) -> Int { plot / @width }

pub fn Land.has_soil(self, plot: Int) -> Bool { 0 <= plot < @size() and @is_soil[plot] }

// Whether one step leads from a plot of soil to another.
pub spec fn leads(land: Land, from: Int, step: Step, to: Int) -> Bool {
  land.has_soil(from)
    and land.has_soil(to)
    and land.column(to) == land.column(from) + step.east
    and land.row(to) == land.row(from) + step.south
}

pub spec fn meets_hedge(land: Land, from: Int, step: Step) -> Bool {
  every to in 0..land.size() { not leads(land, from, step, to) }
}

// The result is none unless there's soil there.
pub fn Land.plot_at(self, column: Int, row: Int) -> Int? {
  if not (0 <= column < @width and 0 <= row < @height()) { return none }
  plot = row * @width + column
  if @is_soil[plot] { plot } else { none }
}

pub fn Land.neighbor(self, plot: Int, step: Step) -> Int? {
  claim if @has_soil(plot) {
    every to: Int { (result == to) == leads(self, plot, step, to) }
  }

  @plot_at(@column(plot) + step.east, @row(plot) + step.south)
}

// The nearest soil in a direction, even if it's on the far side of a hedge.
pub fn Land.next_soil(self, plot: Int, step: Step) -> Int? {
  for distance in 1..max(@width, @height()) {
    leap = Step { east: step.east * distance, south: step.south * distance }
    if @neighbor(plot, leap) is some(found) { return found }
  }

  none
}

pub fn Land.plots(self) -> List<Int> {
  claim every plot: Int { result.has(plot) == @has_soil(plot) }
  claim every later in 0..result.size {
    every earlier in 0..later { result[earlier] < result[later] }
  }

  List.filled_by(@size(), plot => Int(plot)).filter(plot => @is_soil[plot])
}

pub fn Land.rows(self) -> List<List<Int?>> {
  List.filled_by(@height(), row => List.filled_by(@width, column => @plot_at(column, row)))
}

// The plots from `start` up to the next hedge.
pub fn Land.pass_from(self, start: Int, heading: Step) -> List<Int> {
  require @has_soil(start)
  claim result.first() == start and meets_hedge(self, result[result.size - 1], heading)
  claim every at in 1..result.size { leads(self, result[at - 1], heading, result[at]) }

  var pass: List<Int> = [start]
  while @neighbor(pass[pass.size - 1], heading) is some(plot) { pass.push(plot) }
  pass
}

// A map has a line for each row, all of one length. In it, # is a sown plot, a dot is a bare one,
// and ~ lies beyond the hedge. The result is the land, and which of its plots are sown.
pub fn read_map(map: Str) -> (Land, List<Bool>) {
  rows = map.lines()
  symbols = rows.join("").into_bytes()
  land = Land { width: rows[0].size, is_soil: symbols.map(symbol => symbol != '~') }
  (land, symbols.map(symbol => symbol == '#'))
}
