// The screen that follows a purchase, on which the trip is replayed from overhead.
import icons { Icon }
import ../game
import ../rules/departments { FloorNumber }
import ../rules/near_misses { NearMiss, find_near_misses }
import ./overhead { Overhead }
import ./receipt { Receipt }
import ./tape { Tape }

var tape = Tape.rewound()
var is_paused = false

live misses = find_near_misses(game.trip)
live is_over = @tape.time >= F64(game.trip.last_tick())
live is_playing = not @is_paused and not @is_over
live tick = @tape.time.floor().to_int_clamped(0, game.trip.last_tick())

fn play_from_start() {
  @tape = Tape.rewound()
  @is_paused = false
}

fn pause_at(target: Int) {
  @tape = Tape { time: F64(target) }
  @is_paused = true
}

pub view Replay() {
  task begin { play_from_start() }

  task roll {
    run while @is_playing

    var last_frame = await Window.next_frame()
    loop {
      now = await Window.next_frame()
      seconds = min(now - last_frame, 100.0) / 1000.0
      @tape = @tape.advance(seconds, @misses.map(miss => miss.closest), game.trip.last_tick())
      last_frame = now
    }
  }

  <div class="screen">
    <div class="stage">
      <div class="monitor">
        <p>
          <span class="recording">"Camera {game.floor_number} · {game.shop.name}"</span>
          <span id="tick">"Tick {@tick} of {game.trip.last_tick()}"</span>
        </p>
        <Overhead
          trip={game.trip}
          misses={@misses}
          time={@tape.time}
          label="The trip, seen from overhead"
        />
      </div>
      <Transport/>
    </div>
    <aside class="panel">
      if game.purchase is some(purchase) { <Receipt purchase={purchase}/> }
      <Incidents/>
      <Onward/>
    </aside>
  </div>
}

view Transport() {
  <div class="caption">
    <button
      class="transport"
      on.click={if @is_over { play_from_start() } else { @is_paused = not @is_paused }}
    >
      if @is_playing {
        <Icon name={icons.pause}/>"Pause"
      } else {
        <Icon name={icons.play}/>"Play"
      }
    </button>
    <input
      type="range"
      aria-label="Position in the replay"
      min="0"
      max={game.trip.last_tick()}
      value={@tick}
      on.input={pause_at(value)}
    />
  </div>
}

view Incidents() {
  <section class="incidents">
    <h3 class="eyebrow">{@misses.size.with_noun("near miss", "near misses")}</h3>
    if @misses.is_empty() {
      <p>"They never came close. The store detective is impressed."</p>
    }
    <ol>
      for index, miss in @misses {
        <li>
          <button
            class="plain"
            aria-current={miss.first <= @tick <= miss.last}
            on.click={pause_at(miss.closest)}
          >
            <b>"{index + 1}"</b>
            <span>{miss.luck.label}</span>
            <small>"{miss.paces(game.trip).to_fixed(1)} paces"</small>
          </button>
        </li>
      }
    </ol>
  </section>
}

view Onward() {
  <div class="onward">
    <button on.click={game.restart()}>"Try again"</button>
    if FloorNumber.of(game.floor_number + 1) is some(next) {
      <button class="primary" autofocus on.click={game.visit(next)}>"Next floor"</button>
    } else {
      <button class="primary" autofocus on.click={game.toggle_birthday()}>"Unwrap them"</button>
    }
  </div>
}
