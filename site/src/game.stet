// The game that's being played. A move changes the trip at once, and the picture then catches up.
import ./progress
import ./rules/advice { Advice, advise }
import ./rules/bag { Purchase }
import ./rules/departments { FloorNumber, department, floor_plan, top_floor }
import ./rules/errand { Errand }
import ./rules/grid { Direction }
import ./rules/outcome { Outcome }
import ./rules/trip { Trip }
import ./saved_trips

const ticks_a_second = 6.0

pub type Screen = store | replay(Purchase) | birthday | workshop

pub var screen = Screen.store

pub var floor_number: FloorNumber =
  saved_trips.floor_to_resume() else progress.first_unfinished_floor() else 1

// Each floor has a trip of its own, which waits there while the player is elsewhere.
var errands = List.filled_by(top_floor, index => saved_trips.load(index + 1))

live errand = @errands[@floor_number - 1]

pub live trip = @errand.trip
pub live can_undo = @errand.can_undo()

// How many ticks the picture has shown.
pub var time = F64(@trip.last_tick())

// Every purchase can be saved under this floor's number, and the picture is never ahead of the
// trip.
tested claim @trip.floor == floor_plan(@floor_number)
tested claim 0.0 <= @time <= F64(@trip.last_tick())

// A tape is shown under its own floor's name.
tested claim if @screen is :replay(bought) { bought.floor_number == @floor_number }

pub var shows_differences = false

// A hint is kept with the trip that it was given for, and only shows while that's the trip.
var advice: (Trip, Advice?)? = none

pub live hint: Advice? = if @advice is some((asked_on, given)) and asked_on == @trip {
  given
} else {
  none
}

pub live shop = department(@floor_number)
pub live moves = @trip.route().size
pub live purchase = Purchase.ending(@floor_number, @trip)
pub live is_moving = @time < F64(@trip.last_tick())

// Nothing is announced until the picture has shown it.
pub live outcome: Outcome = if @is_moving { :shopping } else { @trip.now().outcome }

// An old tape hides the floor's own trip, just as the birthday does.
pub live is_trip_showing = match @screen {
  :store => true
  :replay(bought) => bought.trip == @trip
  :birthday | :workshop => false
}

fn show(number: FloorNumber, next: Screen) {
  @floor_number = number
  @screen = next
  @time = F64(@trip.last_tick())
  @advice = none
}

// Goes back to this floor's trip, or begins another if that one has ended in a purchase.
pub fn visit(number: FloorNumber) {
  show(number, :store)
  if @purchase is not none { restart() }
}

pub fn toggle_birthday() {
  @screen = if @screen == :birthday { :store } else { :birthday }
}

pub fn open_workshop() { @screen = :workshop }

pub fn review(bought: Purchase) { show(bought.floor_number, :replay(bought)) }

// A step that leaves the unfinished trip as it was mustn't save it over another tab's newer one.
fn change(step: fn(edit Errand)) {
  before = @errand.saved_text()
  step(edit @errands[@floor_number - 1])
  if @errand.saved_text() != before { saved_trips.save(@errand) }
}

pub fn restart() {
  if @moves == 0 { return }
  change(it => it.restart())
  show(@floor_number, :store)
}

pub fn steer(direction: Direction) {
  change(it => it.move(direction))
  if @purchase is some(purchase) { progress.record(purchase) }
}

pub fn undo() {
  was_at_start = @moves == 0
  @screen = :store
  change(it => it.undo())

  // A trip that's brought back isn't walked all over again.
  if was_at_start or not @is_moving { @time = F64(@trip.last_tick()) }
}

pub fn ask_for_hint() { @advice = (@trip, advise(@trip)) }

pub fn toggle_differences() { @shows_differences = not @shows_differences }

task catch_up {
  run while @is_moving

  var last_frame = await Window.next_frame()
  loop {
    now = await Window.next_frame()
    goal = F64(@trip.last_tick())

    // The further behind the picture is, the faster it goes.
    speed = ticks_a_second + 1.5 * (goal - @time)
    @time = min(@time + speed * min(now - last_frame, 100.0) / 1000.0, goal)
    last_frame = now
  }
}

task celebrate {
  run while @screen == :store and @outcome is :bought(_)

  await sleep(1800ms)
  @screen = :replay(@purchase else panic("only a purchase is celebrated"))
}
