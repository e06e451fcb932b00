// The plain version of --keep, which the program is compared with. It works on a plan's text, by
// rows and columns, and tries every way to lay the tiles. It shares nothing with the program.
import random
import ./hexagon { Hexagon }

// A plan without its comments. Beyond the walls there are spaces.
pub data Grid { room: Hexagon, rows: List<List<u8>> }

pub data Cell { row: Int, column: Int }

// Each row is two triangles longer than the one above, until it reaches a corner of the room.
pub fn Grid.dotted(room: Hexagon) -> Grid {
  Hexagon { a, b, c } = room
  rows = List.filled_by(a + b, row => {
    indent = if row < a { a - 1 - row } else { row - a }
    end = a + 2 * c + if row < b { row } else { 2 * b - 1 - row }
    copy (" ".repeat(indent) + ".".repeat(end - indent)).bytes
  })

  Grid { room, rows }
}

pub fn Grid.text(self) -> Text { @rows.map(row => "{row.utf8_lossy()}\n").join("") }

pub fn Grid.at(self, cell: Cell) -> u8 { @rows.get(cell.row)?.get(cell.column) else ' ' }

pub fn Grid.cells(self) -> List<Cell> {
  var cells = List<Cell>()
  for row, letters in @rows {
    for column, letter in letters {
      if letter != ' ' { cells.push(Cell { row, column }) }
    }
  }

  cells
}

fn Grid.put(edit self, cell: Cell, letter: u8) { @rows[cell.row][cell.column] = letter }

// The first triangle of the top row points up.
pub fn Grid.points_up(self, cell: Cell) -> Bool { (cell.row + cell.column + @room.a) % 2 == 1 }

fn Grid.other_half(self, cell: Cell, letter: u8) -> Cell {
  step = if @points_up(cell) { 1 } else { -1 }
  match letter {
    'L' => Cell { ..cell, row: cell.row + step }
    'M' => Cell { ..cell, column: cell.column + step }
    else => Cell { ..cell, column: cell.column - step }
  }
}

// Each corner is named by the line between two rows, and a column.
fn Grid.corners(self, cell: Cell) -> [(Int, Int); 3] {
  (tip, base) = if @points_up(cell) { (cell.row, cell.row + 1) } else { (cell.row + 1, cell.row) }
  [(tip, cell.column), (base, cell.column - 1), (base, cell.column + 1)]
}

fn Grid.tile_cells(self) -> List<Cell> { @cells().filter(cell => "LMD".has(@at(cell))) }

// The marks whose tiles cross a wall or overlap something.
pub fn Grid.clashing(self) -> List<Cell> {
  tiles = @tile_cells()
  tiles.filter(cell => {
    other = @other_half(cell, @at(cell))
    not ['.', @at(cell)].has(@at(other))
      or tiles.any(
        rival => rival != cell
          and [cell, other].has(@other_half(rival, @at(rival)))
          and rival != other
      )
  })
}

pub fn Grid.with_whole_tiles(self) -> Grid {
  var whole = copy self
  for cell in @tile_cells() { whole.put(@other_half(cell, @at(cell)), @at(cell)) }
  whole
}

// The marks that aren't joined to a wall.
pub fn Grid.standing_free(self) -> List<Cell> {
  whole = @with_whole_tiles()
  var joined = Set<(Int, Int)>()
  for cell in @cells() {
    for letter in "LMD".bytes {
      beside = @other_half(cell, letter)
      if @at(beside) == ' ' { joined.extend(@corners(beside)) }
    }
  }

  var free = whole.cells().filter(cell => whole.at(cell) != '.')
  while free.find_where(cell => @corners(cell).any(corner => joined.has(corner))) is some(at) {
    joined.extend(@corners(free.remove(at)))
  }

  free.filter(cell => @at(cell) != '.')
}

// Every way to finish the floor, given marks that don't clash.
pub fn Grid.floors(self) -> List<Grid> {
  var floors = List<Grid>(), grid = @with_whole_tiles()
  grid.add_floors(grid.cells().filter(cell => grid.at(cell) == '.'), edit floors)
  floors
}

fn Grid.add_floors(edit self, cells: [Cell], edit floors: List<Grid>) {
  at = cells.find_where(cell => @at(cell) == '.') else {
    floors.push(self)
    return
  }

  for letter in "LMD".bytes {
    halves = [cells[at], @other_half(cells[at], letter)]
    if @at(halves[1]) != '.' { continue }
    for cell in halves { @put(cell, letter) }
    @add_floors(cells[at + 1..], edit floors)
    for cell in halves { @put(cell, '.') }
  }
}

// How many triangles are left that point up, and how many down.
pub fn Grid.remaining(self) -> (Int, Int) {
  whole = @with_whole_tiles()
  dots = @cells().filter(cell => whole.at(cell) == '.')
  (dots.count(cell => @points_up(cell)), dots.count(cell => not @points_up(cell)))
}

// A few marks at random.
pub fn Grid.scribbled(room: Hexagon, seed: u64) -> Grid {
  var grid = Grid.dotted(room), rng = random.new(seed)
  cells = grid.cells()
  for _ in 0..rng.below(7) {
    grid.put(cells[rng.below(cells.size)], "LMDXXX"[rng.below(6)])
  }

  grid
}

// Marks that neither clash nor stand free. They mostly leave as many triangles pointing each way,
// though each fixture by itself seldom does.
pub fn Grid.furnished(room: Hexagon, seed: u64) -> Grid {
  var grid = Grid.dotted(room), rng = random.new(seed)
  cells = grid.cells()
  for _ in 0..rng.below(12) {
    var next = copy grid
    (one, other) = (cells[rng.below(cells.size)], cells[rng.below(cells.size)])
    if grid.at(one) != '.' or grid.at(other) != '.' { continue }
    if grid.points_up(one) != grid.points_up(other) {
      for cell in [one, other] { next.put(cell, 'X') }
    } else {
      next.put(one, if rng.below(16) == 0 { 'X' } else { "LMD"[rng.below(3)] })
    }

    if next.clashing().is_empty() and next.standing_free().is_empty() { grid = next }
  }

  grid
}

// Every way to add a drain that touches neither a wall nor a mark.
pub fn Grid.with_free_drains(self) -> List<Grid> {
  whole = @with_whole_tiles()
  var grids = List<Grid>()
  for cell in @cells().filter(cell => @points_up(cell)) {
    for letter in "LMD".bytes {
      halves = [cell, @other_half(cell, letter)]
      if halves.any(half => whole.at(half) != '.') { continue }
      var grid = copy self
      for half in halves { grid.put(half, 'O') }
      if grid.standing_free().has(cell) { grids.push(grid) }
    }
  }

  grids
}

// Each cube moves a light tile to the right, so this grows with the drain's level.
pub fn Grid.light_after_drain(self) -> Int {
  row = @rows.first_where(row => row.has('O')) else panic("there's no drain")
  (row.cut('O').1 else []).count(letter => letter == 'L')
}
