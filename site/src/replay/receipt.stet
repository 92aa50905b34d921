// The till's receipt, which gives the score.
import ../rules/bag { Purchase }
import ../scene/gifts { GiftPair }

pub view Receipt(purchase: Purchase) {
  stars = purchase.stars()

  <section class="receipt" aria-label="Receipt">
    <h2>"Ditto & Ditto"</h2>
    <GiftPair gift={purchase.gift}/>
    <dl>
      <div><dt>{purchase.gift.name}</dt><dd>"× 2"</dd></div>
      <div><dt>"Moves"</dt><dd>"{purchase.moves()}"</dd></div>
      <div><dt>"Par"</dt><dd>"{purchase.venue.par()}"</dd></div>
    </dl>
    <p role="img" aria-label="{stars} of 3 stars">"{"★".repeat(stars)}{"☆".repeat(3 - stars)}"</p>
  </section>
}
