// Draws the sea in plain text.
import ./flight { Hop }
import ./grid { Cell, Shore, radius }
import ./sea { Sea }

pub const legend = "* buoy  # island  #2 pile of two  ne shore  ^ headland  @ giant  1-5 your spots"

const row_letters = "ABCDEFGHIJK"
const coast = radius + 1  // how far the beaches are from the middle
const cell_width = 4

// A sea cell's name is its row's letter, and its place in that row from the west.
pub fn cell_name(cell: Cell) -> Text {
  place = grid.sea_row(cell.r).find(cell) else panic("only the sea's cells have names")
  "{row_label(cell.r)}{place + 1}"
}

fn row_label(r: Int) -> Text {
  if r.abs() <= radius { "{Char(row_letters[r + radius])}" } else { "" }
}

pub data Chart {
  sea: read Sea,
  viewer: Shore,  // the shore whose spots are numbered
  giants: List<Shore>,
  hops: List<Hop> = [],  // a stone's path, to draw over the sea
}

pub fn Chart.draw(self) -> Text {
  List.filled_by(2 * coast + 1, index => @draw_row(index - coast)).join("\n")
}

fn Chart.draw_row(self, r: Int) -> Text {
  var line = row_label(r).pad_end(2 + r.abs() * cell_width / 2)
  for q in -coast..=coast {
    cell = Cell { q, r }
    if grid.distance(cell, grid.middle) <= coast { line.add(@symbol(cell).pad_end(cell_width)) }
  }

  line.trim_end()
}

fn Chart.symbol(self, cell: Cell) -> Text {
  var numbers = List<Text>()
  for index, hop in @hops {
    if hop.cell == cell { numbers.push("{index + 1}") }
  }

  match numbers {
    [] => @surface_symbol(cell)
    [number] => "({number})"
    else => numbers.join("+")
  }
}

fn Chart.surface_symbol(self, cell: Cell) -> Text {
  match @sea.surface(cell) {
    :water => " ."
    :buoy => " *"
    :island(1) => " #"
    :island(height) => "#{height}".pad_start(3)
    :land => @land_symbol(cell)
  }
}

fn Chart.land_symbol(self, cell: Cell) -> Text {
  for spot in grid.spots {
    if @viewer.beach(spot) == cell { return " {spot}" }
  }

  middle_spot = (radius + 1) / 2
  if @giants.any(shore => shore.beach(middle_spot) == cell) { return " @" }

  for shore in Shore.all {
    if grid.spots.any(spot => shore.beach(spot) == cell) { return " {shore.initials}" }
  }

  " ^"
}
