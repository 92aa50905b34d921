// The screen that lists the made floors.
import icons { Icon }
import widgets/dialog
import ./game
import ./links
import ./replay/overhead { Overhead }
import ./rules/bag { Purchase }
import ./rules/design { Design }
import ./rules/listings { Listing }
import ./rules/trip { Trip }
import ./rules/verdict { MadeFloor, verdict_on }
import ./saved_floors
import ./stars { Stars }

pub view Shelf() {
  <section class="shelf" tabindex="-1">
    <h2>"The shelf"</h2>
    if saved_floors.cards.is_empty() {
      <p>
        "Nothing here yet. Floors that you play from the Workshop, or open by link, are kept here."
      </p>
      <button class="primary" on.click={game.open_workshop()}>"Build a floor"</button>
    }
    <ul>
      for listing in saved_floors.cards key listing.code() { <Card listing={listing}/> }
    </ul>
  </section>
}

action ask_to_remove(made: MadeFloor, name: Text) {
  skip if running

  detail = "Its stars, its best route and any unfinished trip will be forgotten."
  if await dialog.confirm(
    "Remove “{name}”?",
    detail: detail,
    accept: "Remove it",
    decline: "Keep it",
    is_destructive: true,
  ) {
    game.remove(made)
  }
}

view Card(listing: Listing) {
  live floor = listing.floor
  live verdict = verdict_on(Design.of(@floor))

  // A saved floor that would get no par is left out.
  made = @verdict.made_floor() else return
  purchase = if listing.best is some(trip) { Purchase.ending(:made(made), trip) } else { none }

  <li>
    <div class="plan"><Overhead trip={Trip(@floor)} misses={[]} time={0.0} label="The plan"/></div>
    <div class="facts">
      <h3 dir="auto">{listing.name}</h3>
      <p class="eyebrow">"Par {made.par}"</p>
      <Stars class="stars" earned={purchase?.stars() else 0}/>
    </div>
    <div class="actions" role="group" aria-label={listing.name}>
      <button class="primary" on.click={game.visit(:made(made))}>
        <Icon name={icons.play}/>"Play"
      </button>
      if purchase is some(best) {
        <button on.click={game.review(best)}><Icon name={icons.cctv}/>"Watch"</button>
      }
      <button on.click={links.share(made, listing.name)}>
        <Icon name={icons.link}/>"Copy link"
      </button>
      <button on.click={ask_to_remove(made, listing.name)}>
        <Icon name={icons.trash_2}/>"Remove"
      </button>
    </div>
  </li>
}
