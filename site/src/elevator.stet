// The elevator's buttons, which choose a floor.
import ./game
import ./progress
import ./rules/departments { department, top_floor }

pub view Elevator() {
  <nav aria-label="Floors">
    for number in 1..=top_floor {
      name = department(number).name
      stars = progress.best_on(number)?.stars() else 0
      <button
        aria-label="Floor {number}: {name}"
        aria-current={game.venue.number() == number and game.screen is :store | :replay(_)}
        data-tip="{name}, {stars} of 3 stars"
        on.click={game.visit(:numbered(number))}
      >
        "{number}"
        if stars > 0 { <span class="stars">{"★".repeat(stars)}</span> }
      </button>
    }
  </nav>
}
