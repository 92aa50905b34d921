// A score, as a row of three stars that are filled or empty.

pub view Stars(earned: Int, ...p) {
  <p role="img" aria-label="{earned} of 3 stars" ...>
    "{"★".repeat(earned)}{"☆".repeat(3 - earned)}"
  </p>
}
