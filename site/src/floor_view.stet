// Shows a floor on a canvas, under a grid of its tiles that marks the ones at fault.
import browser
import vectors { vec2 }

import ./picture/camera { Pixel, along }
import ./picture/painter { Painter }
import ./picture/worksite { draw_worksite, grid_corners, is_turned, worksite_camera }
import ./rules/check { Fault, Problem }
import ./rules/floor { Floor, floor_columns, floor_rows }
import ./rules/grid { Cell, Heading }
import ./rules/piece { Piece }
import ./stage { match_size }
import ./words

var size: Pixel = vec2(1280.0, 640.0)

live camera = worksite_camera(@size)
live turned = is_turned(@size)

// How many tiles there are across the screen, and down it.
live across = if @turned { floor_rows } else { floor_columns }
live down = if @turned { floor_columns } else { floor_rows }

fn cell_shown_at(x: Int, y: Int) -> Cell {
  if @turned { Cell { column: y, row: floor_rows - 1 - x } } else { Cell { column: x, row: y } }
}

// The tile under a pointer on the grid, or the nearest if it's been dragged off the edge.
pub fn cell_under(event: PointerEvent) -> Cell {
  cell_shown_at(
    (event.x / event.width * F64(@across)).to_int_clamped(0, @across - 1),
    (event.y / event.height * F64(@down)).to_int_clamped(0, @down - 1),
  )
}

// The way on the floor that an arrow key points on the screen.
pub fn heading_of_key(key: Str) -> Heading? {
  heading: Heading = match key {
    "ArrowUp" => :north
    "ArrowRight" => :east
    "ArrowDown" => :south
    "ArrowLeft" => :west
    else => return none
  }

  if @turned { heading.turned(:left) } else { heading }
}

// How far a heading is turned on the screen, clockwise from the right.
pub fn angle_of(heading: Heading) -> F64 {
  way = @camera.stretch(along(heading))
  way.y.atan2(way.x)
}

pub view FloorView(floor: Floor, faults: List<Fault>, cursor: Cell? = none, ...div) {
  live pieces = floor.pieces()
  live ends = grid_corners.map(it => @camera.project(it))
  live corner = @ends[0].min(@ends[1])
  live extent = (@ends[1] - @ends[0]).abs()

  // Nothing on the floor moves, so it's painted only when it or the canvas changes.
  fn keep_painted(canvas: HTMLCanvasElement) {
    pen = canvas.get_context("2d") else return
    var painted: (Floor, Pixel, F64)? = none
    loop {
      pixel_ratio = window.device_pixel_ratio
      if canvas.client_width > 0 and canvas.client_height > 0 {
        @size = match_size(canvas, pixel_ratio)
        if painted != (floor, @size, pixel_ratio) {
          painted = (floor, @size, pixel_ratio)
          draw_worksite(Painter { pen, camera: @camera, pixel_ratio }, floor)
        }
      }

      _ = await Window.next_frame()
    }
  }

  <div class="worksite">
    <canvas aria-hidden="true" on.mount={await keep_painted(element)}></canvas>
    <div
      role="grid"
      aria-label="Floor"
      aria-activedescendant={cursor.map(id_of)}
      style.left="{@corner.x}px"
      style.top="{@corner.y}px"
      style.width="{@extent.x}px"
      style.height="{@extent.y}px"
      ...
    >
      for y in 0..@down {
        <div role="row">
          for x in 0..@across {
            cell = cell_shown_at(x, y)
            <TileView
              cell={cell}
              is_current={cursor == cell}
              piece={@pieces.get(cell)}
              problem={faults.first_where(it => it.cells.has(cell))?.problem}
            />
          }
        </div>
      }
    </div>
  </div>
}

fn id_of(cell: Cell) -> HtmlName { "tile-{cell.column}-{cell.row}" }

view TileView(cell: Cell, is_current: Bool, piece: Piece?, problem: Problem?) {
  <div
    role="gridcell"
    id={id_of(cell)}
    aria-label="Column {cell.column + 1}, row {cell.row + 1}: {words.about_piece(piece)}"
    aria-invalid={problem is not none}
    title={problem.map(words.about_problem)}
    class.current={is_current}
    class.unreached={problem is some(:unreachable)}
  ></div>
}
