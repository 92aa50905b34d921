// The screen on which the game is played.
import icons { Icon }
import ./controls { Pad, Swipes }
import ./game
import ./rules/outcome { Outcome }
import ./scene/gifts { GiftPair }
import ./scene/scene { Scene }

pub view Shopping() {
  <div class="screen">
    <div class="stage">
      <Swipes><Scene shop={game.shop} trip={game.trip} time={game.time}/></Swipes>
      <Caption/>
    </div>
    <aside class="panel">
      <hgroup>
        <p class="eyebrow">"Floor {game.floor_number}"</p>
        <h2>{game.shop.name}</h2>
      </hgroup>
      <WishList/>
      <dl class="tally">
        <div><dt class="eyebrow">"Moves"</dt><dd id="moves">"{game.moves}"</dd></div>
        <div><dt class="eyebrow">"Par"</dt><dd id="par">"{game.shop.par}"</dd></div>
      </dl>
      <div class="steering"><Pad/><Tools/></div>
    </aside>
  </div>
}

fn announcement(outcome: Outcome) -> Text? {
  match outcome {
    :shopping => none
    :bumped => "Oof! The twins walked right into each other."
    :spotted(:ava) => "“Otto? Is that you?” Ava spotted her brother."
    :spotted(:otto) => "“Ava? Is that you?” Otto spotted his sister."
    :spotted(:both) => "“What are you doing here?” The twins spotted each other."
    :bought(gift) => "Sold: one {gift.name}, twice. Neither suspects a thing."
  }
}

view Caption() {
  <div
    class="caption"
    class.meeting={game.outcome.is_meeting()}
    class.sold={game.outcome is :bought(_)}
  >
    <p role="status">{announcement(game.outcome) else game.shop.tip}</p>
    if game.outcome.is_meeting() {
      <button class="primary" autofocus on.click={game.undo()}>"Take it back"</button>
    }
  </div>
}

view WishList() {
  <ul class="wishes">
    for i, gift in game.shop.gifts key i {
      <li>
        <GiftPair gift={gift}/>
        if i == 0 { "One {gift.name} each" } else { "or one {gift.name} each" }
      </li>
    }
  </ul>
}

view Tools() {
  <div class="tools">
    <button disabled={game.moves == 0} on.click={game.undo()}>
      <Icon name={icons.undo_2}/>"Undo"
    </button>
    <button disabled={game.moves == 0} on.click={game.restart()}>
      <Icon name={icons.rotate_ccw}/>"Restart"
    </button>
  </div>
}
