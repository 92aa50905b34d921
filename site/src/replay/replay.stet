// The screen that follows a purchase, on which the trip is replayed from overhead.
import icons { Icon }
import ../frames
import ../game
import ../rules/bag { Purchase }
import ../rules/departments { FloorNumber }
import ../rules/near_misses { NearMiss, find_near_misses }
import ../rules/trip { Trip }
import ./overhead { Overhead }
import ./receipt { Receipt }
import ./tape { Tape }

pub view Replay(purchase: Purchase) {
  var tape = Tape.rewound()
  var is_paused = false

  live misses = find_near_misses(purchase.trip)
  live last_tick = purchase.trip.last_tick()
  live is_over = @tape.time >= F64(@last_tick)
  live is_playing = not @is_paused and not @is_over
  live tick = @tape.time.floor().to_int_clamped(0, @last_tick)

  fn play_or_pause() {
    @is_paused = @is_playing
    if @is_over { @tape = Tape.rewound() }
  }

  fn pause_at(target: Int) {
    @tape = Tape { time: F64(target) }
    @is_paused = true
  }

  task roll {
    run while @is_playing

    await frames.on_each(seconds => {
      @tape = @tape.advance(seconds, @misses.map(miss => miss.closest), @last_tick)
    })
  }

  <div class="screen">
    <div class="stage">
      <div class="monitor">
        <p>
          <span class="recording">
            if game.venue is :numbered(number) {
              "Camera {number} · {game.name}"
            } else {
              "Camera · {game.name}"
            }
          </span>
          <span id="tick">"Tick {@tick} of {@last_tick}"</span>
        </p>
        <Overhead
          trip={purchase.trip}
          misses={@misses}
          time={@tape.time}
          label="The trip, seen from overhead"
        />
      </div>
      <Transport
        tick={@tick}
        last_tick={@last_tick}
        is_playing={@is_playing}
        on.press={play_or_pause()}
        on.wind={pause_at(value)}
      />
    </div>
    <aside class="panel">
      <Receipt purchase={purchase}/>
      <Incidents trip={purchase.trip} misses={@misses} tick={@tick} on.wind={pause_at(value)}/>
      <Onward/>
    </aside>
  </div>
}

view Transport(tick: Int, last_tick: Int, is_playing: Bool, on.press, on.wind: Int) {
  <div class="caption">
    <button class="transport" on.click={on.press()}>
      if is_playing {
        <Icon name={icons.pause}/>"Pause"
      } else {
        <Icon name={icons.play}/>"Play"
      }
    </button>
    <input
      type="range"
      aria-label="Position in the replay"
      min="0"
      max={last_tick}
      value={tick}
      on.input={on.wind(value)}
    />
  </div>
}

view Incidents(trip: Trip, misses: [NearMiss], tick: Int, on.wind: Int) {
  <section class="incidents">
    <h3 class="eyebrow">{misses.size.with_noun("near miss", "near misses")}</h3>
    if misses.is_empty() {
      <p>"They never came close. The store detective is impressed."</p>
    }
    <ol>
      for index, miss in misses {
        <li>
          <button
            class="plain"
            aria-current={miss.first <= tick <= miss.last}
            on.click={on.wind(miss.closest)}
          >
            <b>"{index + 1}"</b>
            <span>{miss.luck.label}</span>
            <small>"{miss.paces(trip).to_fixed(1)} paces"</small>
          </button>
        </li>
      }
    </ol>
  </section>
}

view Onward() {
  <div class="onward">
    <button on.click={game.visit(game.venue)}>"Try again"</button>
    if game.venue is :made(_) {
      <button class="primary" autofocus on.click={game.open_shelf()}>"To the shelf"</button>
    } else if game.venue is :numbered(number) and FloorNumber.of(number + 1) is some(next) {
      <button class="primary" autofocus on.click={game.visit(:numbered(next))}>"Next floor"</button>
    } else {
      <button class="primary" autofocus on.click={game.toggle_birthday()}>"Unwrap them"</button>
    }
  </div>
}
