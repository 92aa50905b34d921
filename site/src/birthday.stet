// The ending, with all the presents so far and the security tape from each floor.
import ./game
import ./progress
import ./replay/overhead { Overhead }
import ./rules/bag { Purchase }
import ./rules/departments { department, top_floor }
import ./rules/near_misses { find_near_misses }
import ./scene/living_room { LivingRoom }

fn greeting(presents: Int) -> Str {
  if presents == 0 { return "Nothing to unwrap yet" }
  if presents < top_floor {
    "“How did you know?” they both said."
  } else {
    "“Just what I got you!” they both said, twelve times."
  }
}

pub view Birthday() {
  live stars = progress.purchases.sum(purchase => purchase.stars())
  live misses = progress.purchases.sum(purchase => find_near_misses(purchase.trip).size)

  <section class="birthday">
    <div class="room"><LivingRoom gifts={progress.purchases.map(purchase => purchase.gift)}/></div>
    <hgroup>
      <h2>{greeting(progress.purchases.size)}</h2>
      <p class="eyebrow" id="totals">
        "{progress.purchases.size} of {top_floor} floors · {@stars} of {top_floor * 3} stars · "
        {@misses.with_noun("near miss", "near misses")}
      </p>
    </hgroup>
    <div class="tapes">
      for number in 1..=top_floor {
        if progress.best_on(number) is some(purchase) {
          <Monitor name={department(number).name} purchase={purchase}/>
        } else {
          <button class="plain" on.click={game.visit(:numbered(number))}>
            <span class="blank">"Go shopping"</span>
            <b>{department(number).name}</b>
            <small>"No tape yet"</small>
          </button>
        }
      }
    </div>
  </section>
}

view Monitor(name: Str, purchase: Purchase) {
  trip = purchase.trip
  misses = find_near_misses(trip)

  <button class="plain recorded" on.click={game.review(purchase)}>
    <Overhead trip={trip} misses={misses} time={F64(trip.last_tick())} label="Replay"/>
    <b>{name}</b>
    <small>
      "{"★".repeat(purchase.stars())} {misses.size.with_noun("near miss", "near misses")}"
    </small>
  </button>
}
