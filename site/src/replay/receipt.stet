// The till's receipt, which gives the score.
import ../rules/bag { Purchase }
import ../scene/gifts { GiftPair }
import ../stars { Stars }

pub view Receipt(purchase: Purchase) {
  <section class="receipt" aria-label="Receipt">
    <h2>"Ditto & Ditto"</h2>
    <GiftPair gift={purchase.gift}/>
    <dl>
      <div><dt>{purchase.gift.name}</dt><dd>"× 2"</dd></div>
      <div><dt>"Moves"</dt><dd>"{purchase.moves()}"</dd></div>
      <div><dt>"Par"</dt><dd>"{purchase.venue.par()}"</dd></div>
    </dl>
    <Stars class="stars" earned={purchase.stars()}/>
  </section>
}
