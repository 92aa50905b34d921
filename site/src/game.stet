// The game that's being played. A move changes the trip at once, and the picture then catches up.
import ./frames
import ./progress
import ./rules/advice { Advice, advise }
import ./rules/bag { Purchase }
import ./rules/departments { department }
import ./rules/design { Name, code_of, or_untitled }
import ./rules/errand { Errand }
import ./rules/grid { Direction }
import ./rules/outcome { Outcome }
import ./rules/trip { Trip }
import ./rules/venue { Venue }
import ./rules/verdict { MadeFloor, made_hue }
import ./saved_floors
import ./saved_trips
import ./saving
import ./scrolling

const ticks_a_second = 6.0

pub type Screen = store | replay(Purchase) | birthday | workshop | shelf

pub var screen = Screen.store

pub var venue: Venue = saved_trips.floor_to_resume() else usual_floor()

fn usual_floor() -> Venue { :numbered(progress.first_unfinished_floor() else 1) }

// A made floor still needs a name if another tab takes it off the shelf.
var name_on_arrival: Name = shelved_name(@venue) else ""

live made_name = shelved_name(@venue) else @name_on_arrival

fn shelved_name(place: Venue) -> Name? { saved_floors.find(try place.code())?.name }

// Each floor has a trip of its own, which waits there while the player is elsewhere.
var errands = Map.of([@venue], first => (first.key(), saved_trips.load(first)))

live errand = @errands.get(@venue.key()) else panic("the floor was never shown")

pub live trip = @errand.trip
pub live can_undo = @errand.can_undo()

// How many ticks the picture has shown.
pub var time = F64(@trip.last_tick())

// Every purchase can be saved as this floor's, and the picture is never ahead of the trip.
tested claim @trip.floor == @venue.floor()
tested claim 0.0 <= @time <= F64(@trip.last_tick())

// A tape is shown under its own floor's name.
tested claim if @screen is :replay(bought) { bought.venue == @venue }

pub var shows_differences = false

// A hint is kept with the trip that it was given for, and only shows while that's the trip.
var advice: (Trip, Advice?)? = none

pub live hint: Advice? = if @advice is some((asked_on, given)) and asked_on == @trip {
  given
} else {
  none
}

pub live shop = @venue.number().map(department)
pub live name: Text = @shop?.name else @made_name
pub live hue = @shop?.hue else made_hue
pub live moves = @trip.route().size
pub live purchase = Purchase.ending(@venue, @trip)
pub live is_moving = @time < F64(@trip.last_tick())

// Nothing is announced until the picture has shown it.
pub live outcome: Outcome = if @is_moving { :shopping } else { @trip.now().outcome }

// An old tape hides the floor's own trip, just as the birthday does.
pub live is_trip_showing = match @screen {
  :store => true
  :replay(bought) => bought.trip == @trip
  :birthday | :workshop | :shelf => false
}

fn open(next: Screen) {
  if next != @screen { scrolling.to_top() }
  @screen = next
}

fn show(place: Venue, next: Screen) {
  if not @errands.has(place.key()) { @errands[place.key()] = saved_trips.load(place) }
  @venue = place
  @name_on_arrival = @made_name
  open(next)
  @time = F64(@trip.last_tick())
  @advice = none
}

// Goes back to this floor's trip, or begins another if that one has ended in a purchase.
pub fn visit(place: Venue) {
  show(place, :store)

  // It opens anew, even if the store was already on the screen.
  scrolling.to_top()
  if @purchase is not none { restart() }
}

// Visits a floor from the Workshop or a link, either of which gives it a name.
pub fn play(made: MadeFloor, given: Name) {
  saving.add_floor(made.floor, or_untitled(given))
  visit(:made(made))
}

// Takes a floor off the shelf, with its route and its trip.
pub fn remove(made: MadeFloor) {
  place = Venue.made(made)
  if @venue == place { show(usual_floor(), :shelf) }
  saving.remove_floor(code_of(made.floor))
  saved_trips.forget(place)
  _ = @errands.swap_remove(place.key())
}

pub fn toggle_birthday() {
  open(if @screen == :birthday { :store } else { :birthday })
}

pub fn open_workshop() { open(:workshop) }

pub fn open_shelf() { open(:shelf) }

pub fn review(bought: Purchase) { show(bought.venue, :replay(bought)) }

// A step that leaves the unfinished trip as it was mustn't save it over another tab's newer one.
fn change(step: fn(edit Errand)) {
  (before, had_bought) = (@errand.saved_text(), @purchase is not none)
  key = @venue.key()
  edit current = @errands.get(key) else panic("the floor was never shown")
  step(edit current)

  // A made floor can be won in one move, with no text before it or after.
  has_just_bought = @purchase is not none and not had_bought
  if @errand.saved_text() == before and not has_just_bought { return }
  if @venue is :made(made) { saving.keep_floor_for_trip(made.floor, @made_name) }
  saved_trips.save(@errand)
}

pub fn restart() {
  if @moves == 0 { return }
  change(it => it.restart())
  show(@venue, :store)
}

pub fn steer(direction: Direction) {
  change(it => it.move(direction))
  if @purchase is some(bought) { saving.record_purchase(bought, @made_name) }
}

// A key or a button undoes through `keys.undo`, which also stops the keys that are down.
pub fn undo() {
  was_at_start = @moves == 0
  open(:store)
  change(it => it.undo())

  // A trip that's brought back isn't walked all over again.
  if was_at_start or not @is_moving { @time = F64(@trip.last_tick()) }
}

pub fn ask_for_hint() { @advice = (@trip, advise(@trip)) }

pub fn toggle_differences() { @shows_differences = not @shows_differences }

task catch_up {
  run while @is_moving

  await frames.on_each(seconds => {
    goal = F64(@trip.last_tick())

    // The further behind the picture is, the faster it goes.
    speed = ticks_a_second + 1.5 * (goal - @time)
    @time = min(@time + speed * seconds, goal)
  })
}

task celebrate {
  run while @screen == :store and @outcome is :bought(_)

  await sleep(1800ms)
  open(:replay(@purchase else panic("only a purchase is celebrated")))
}
