// The arrow from a copy that's leaving to its replacement.
import page { Rect }
import ./moves { Move }

data Point { x: F64, y: F64 }

// A curve from `start` to `end` that leans toward `bend`.
data Arc { start: Point, bend: Point, end: Point }

// How far the bend lies to one side, as a part of the arrow's length.
const bow = 0.18

pub view MoveArrow(move: Move) {
  var arc: Arc? = none

  task measure_tiles {
    restart on move

    await next_draw()
    Window.scroll_into_view("moving-copy")
    loop {
      @arc = measure()
      await Window.wait_for(["resize"])
    }
  }

  if @arc is some(Arc { start, bend, end }) {
    degrees = (end.y - bend.y).atan2(end.x - bend.x).to_degrees()
    <svg class="arrow" aria-hidden="true">
      <path class="halo" d="M{start.x} {start.y} Q{bend.x} {bend.y} {end.x} {end.y}"/>
      <path class="line" d="M{start.x} {start.y} Q{bend.x} {bend.y} {end.x} {end.y}"/>
      <circle cx={start.x} cy={start.y} r="4"/>
      <polygon points="3,0 -9,-6 -9,6" transform="translate({end.x} {end.y}) rotate({degrees})"/>
    </svg>
  }
}

fn measure() -> Arc? {
  grid = try page.rect(".machines")
  from = try tile_within(grid, "leaving")
  to = try tile_within(grid, "starting")
  (a, b) = (center(from), center(to))
  bend = Point {
    x: (a.x + b.x) / 2.0 - (b.y - a.y) * bow,
    y: (a.y + b.y) / 2.0 + (b.x - a.x) * bow,
  }

  Arc { start: edge_toward(from, bend), bend, end: edge_toward(to, bend) }
}

fn tile_within(grid: Rect, role: Str) -> Rect? {
  tile = try page.rect(".machines [data-role={role}]")
  Rect { ..tile, x: tile.x - grid.x, y: tile.y - grid.y }
}

fn center(box: Rect) -> Point {
  Point { x: box.x + box.width / 2.0, y: box.y + box.height / 2.0 }
}

// Where a line from the middle of the box to `point` crosses its edge.
fn edge_toward(box: Rect, point: Point) -> Point {
  middle = center(box)
  (dx, dy) = (point.x - middle.x, point.y - middle.y)
  reach = 2.0 * max(dx.abs() / box.width, dy.abs() / box.height)
  Point { x: middle.x + dx / reach, y: middle.y + dy / reach }
}
