// The plan that the player paints on, by pointer or by keys.
import ../rules/design { Design }
import ../rules/grid { Cell, Column, Direction, Row, columns, rows }
import ../rules/motion { Who }
import ./draft
import ./tiles { TilePicture, label_of }

// A square's column and row, which may be off the plan.
type Spot = (Int, Int)

fn spot_under(event: PointerEvent) -> Spot? {
  (
    try (event.x / event.width * F64(columns)).floor().to_int(),
    try (event.y / event.height * F64(rows)).floor().to_int(),
  )
}

// A quick drag reports only a few points, so this gives the squares on the way to the next.
fn cells_between(from: Spot, to: Spot) -> List<Cell> {
  (dx, dy) = (to.0 - from.0, to.1 - from.1)
  steps = max(dx.abs(), dy.abs())
  var cells = List<Cell>()
  for step in 1..=steps {
    x = Column.of(from.0 + (2 * dx * step + steps).floor_div(2 * steps)) else continue
    y = Row.of(from.1 + (2 * dy * step + steps).floor_div(2 * steps)) else continue
    cells.push(Cell { x, y })
  }

  cells
}

expect cells_between((2, 0), (-3, 0)) == [Cell { x: 1, y: 0 }, Cell { x: 0, y: 0 }]
expect cells_between((0, 0), (1, 3)).map(cell => Int(cell.x)) == [0, 1, 1]

pub view Board(marked: [Cell]) {
  var cursor = draft.design.entrance

  // The pointer that's painting, and where it last was.
  var pointer: (Int, Spot)? = none

  fn begin(cell: Cell) {
    @cursor = cell
    draft.begin_stroke(cell)
  }

  fn put_down(event: PointerEvent, cell: Cell) {
    if event.button != 0 or (@pointer is some((id, _)) and id != event.id) { return }
    @pointer = (event.id, (cell.x, cell.y))
    begin(cell)
  }

  fn follow(event: PointerEvent) {
    (id, from) = @pointer else return
    to = spot_under(event) else return
    if event.id != id or to == from { return }
    @pointer = (id, to)
    draft.drag_over(cells_between(from, to))
  }

  fn lift(event: PointerEvent) {
    if @pointer is some((id, _)) and id == event.id {
      @pointer = none
      draft.end_stroke()
    }
  }

  fn press(event: KeyEvent) {
    if event.ctrl or event.meta or event.alt { return }
    if event.key is " " | "Enter" {
      if not event.repeat { begin(@cursor) }
    } else {
      direction = Direction.from_name(event.key.lower_ascii().replace("arrow", "")) else return
      @cursor = @cursor.neighbor(direction) else @cursor
      draft.drag_over([@cursor])
    }

    event.prevent_default()
  }

  <div
    class="board"
    role="grid"
    tabindex="0"
    aria-label="The draft"
    aria-describedby="board-help"
    aria-activedescendant="square-{@cursor.x + 1}-{@cursor.y + 1}"
    on.pointerdown={}
    on.pointermove={follow(event)}
    on.pointerup={lift(event)}
    on.pointercancel={lift(event)}
    on.contextmenu.prevent={}
    on.keydown={press(event)}
    on.keyup={if event.key is " " | "Enter" { draft.end_stroke() }}
    on.blur={if @pointer is none { draft.end_stroke() }}
  >
    for y in 0..rows {
      <div role="row">
        for x in 0..columns {
          cell = Cell { x, y }
          <div
            id="square-{x + 1}-{y + 1}"
            role="gridcell"
            aria-label={describe(draft.design, cell, marked.has(cell))}
            class.dark-square={(x + y) % 2 == 0}
            class.cursor={cell == @cursor}
            class.endless={marked.has(cell)}
            on.pointerdown={put_down(event, cell)}
          >
            <TilePicture tile={draft.design.tile(cell)} entering={who_enters(draft.design, cell)}/>
          </div>
        }
      </div>
    }
  </div>
}

fn who_enters(design: Design, cell: Cell) -> Who? {
  if cell == design.entrance {
    :ava
  } else if cell == design.entrance.mirrored() {
    :otto
  } else {
    none
  }
}

fn describe(design: Design, cell: Cell, is_marked: Bool) -> Text {
  var words = "Column {cell.x + 1}, row {cell.y + 1}: {label_of(:tile(design.tile(cell)))}"
  if who_enters(design, cell) is some(who) { words.add(", {who.label}'s entrance") }
  if is_marked { words.add(", endless ride") }
  words
}
