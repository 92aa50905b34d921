// The elevator's buttons, which choose a floor.
import ./game
import ./rules/departments { department, top_floor }

pub view Elevator() {
  <nav aria-label="Floors">
    for number in 1..=top_floor {
      name = department(number).name
      <button
        aria-label="Floor {number}: {name}"
        aria-current={number == game.floor_number}
        data-tip={name}
        on.click={game.visit(number)}
      >
        "{number}"
      </button>
    }
  </nav>
}
