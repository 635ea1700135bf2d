// The first plan of a district, on squared paper. Lanes only join cells that are side by side, so
// they can't cross.
import random { Rng }

pub data Cell { column: Int, row: Int }

// The junctions' cells come first, and then the villages'. A link has the numbers of two cells.
pub data Grid { cells: List<Cell>, links: List<(Int, Int)> }

// The junctions keep within this many columns and rows.
pub const columns = 5
pub const rows = 4

// Tries to give every junction three or four lanes, with a village at the end of each spare one.
pub fn try_grid(edit rng: Rng, junctions: Int, villages: Int) -> Grid? {
  var grid = Grid { cells: [Cell { column: 2, row: 1 }], links: [] }
  while grid.cells.size < junctions { grid.add_junction(edit rng) }
  for junction in 0..junctions {
    while grid.lanes_at(junction) < 3 {
      if not grid.add_village(edit rng, junction) { return none }
    }
  }

  for junction in rng.sample(List.filled_by(junctions, i => i), junctions) {
    if grid.cells.size < junctions + villages { _ = grid.add_village(edit rng, junction) }
  }

  if grid.cells.size == junctions + villages { grid } else { none }
}

fn Grid.lanes_at(self, cell: Int) -> Int { @links.count(((a, b)) => a == cell or b == cell) }

fn Cell.neighbours(self) -> List<Cell> {
  [(0, -1), (1, 0), (0, 1), (-1, 0)].map(((across, down)) => Cell {
    column: @column + across,
    row: @row + down,
  })
}

fn Grid.free_beside(self, cell: Cell) -> List<Cell> {
  cell.neighbours().filter(next => not @cells.has(next))
}

// A cell beside several junctions is a candidate several times, which keeps the district compact.
fn Grid.add_junction(edit self, edit rng: Rng) {
  candidates = @cells
    .flat_map(cell => @free_beside(cell))
    .filter(cell => 0 <= cell.column < columns and 0 <= cell.row < rows)
  cell = rng.choice(candidates) else panic("the grid has room for the junctions")
  for i, other in cell.neighbours().filter_map(next => @cells.find(next)) {
    if i == 0 or rng.chance(0.9) { @links.push((other, @cells.size)) }
  }

  @cells.push(cell)
}

// Returns false if the junction is hemmed in.
fn Grid.add_village(edit self, edit rng: Rng, junction: Int) -> Bool {
  cell = rng.choice(@free_beside(@cells[junction])) else return false
  @links.push((junction, @cells.size))
  @cells.push(cell)
  true
}
