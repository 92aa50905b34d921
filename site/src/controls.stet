// Steering by a pad of buttons, and by swipes. keys.stet has the keyboard.
import icons { Icon }
import ./game
import ./rules/grid { Direction }

const shortest_swipe = 24.0

fn arrow(direction: Direction) -> icons.Drawing {
  match direction {
    :up => icons.arrow_up
    :left => icons.arrow_left
    :down => icons.arrow_down
    :right => icons.arrow_right
  }
}

pub view Pad() {
  <div class="pad" role="group" aria-label="Steer Ava">
    for direction in Direction.all {
      <button
        class={direction.name}
        aria-label="Ava {direction.name}"
        on.click={game.steer(direction)}
      >
        <span class="ava"><Icon name={arrow(direction)}/></span>
        <span class="otto"><Icon name={arrow(direction.mirrored())}/></span>
      </button>
    }
  </div>
}

pub view Swipes(children: view()) {
  // This is the pointer's id and where it went down. Each swipe makes one move.
  var start: (Int, F64, F64)? = none

  // A second finger makes it a pinch, which is the browser's.
  var fingers = Set<Int>()

  fn begin(event: PointerEvent) {
    if event.touch { @fingers.add(event.id) }
    is_swipe = event.button == 0 and @fingers.size <= 1
    @start = if is_swipe { (event.id, event.client_x, event.client_y) } else { none }
  }

  fn end(event: PointerEvent) {
    _ = @fingers.swap_remove(event.id)
    @start = none
  }

  fn follow(event: PointerEvent) {
    (id, x, y) = @start else return
    (dx, dy) = (event.client_x - x, event.client_y - y)
    if event.id != id or max(dx.abs(), dy.abs()) < shortest_swipe { return }
    @start = none
    game.steer(direction_of_swipe(dx, dy))
  }

  <div
    class="swipes"
    on.pointerdown={begin(event)}
    on.pointermove={follow(event)}
    on.pointerup={end(event)}
    on.pointercancel={end(event)}
  >
    children()
  </div>
}

fn direction_of_swipe(dx: F64, dy: F64) -> Direction {
  if dx.abs() > dy.abs() {
    if dx < 0.0 { :left } else { :right }
  } else {
    if dy < 0.0 { :up } else { :down }
  }
}
