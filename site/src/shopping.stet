// The screen on which the game is played.
import icons { Icon }
import ./controls { Pad, Swipes }
import ./game
import ./help { FloorLegend, story }
import ./keys
import ./rules/advice { Advice }
import ./rules/outcome { Outcome }
import ./scene/gifts { GiftPair }
import ./scene/overlays { Differences, HintArrow }
import ./scene/scene { Scene }

const made_tip = "This floor was built in the Workshop, and it can be done. Get both twins to matching gifts unseen."

pub view Shopping() {
  <div class="screen">
    <div class="stage">
      <Swipes><Store/></Swipes>
      <Caption/>
    </div>
    <aside class="panel">
      <hgroup>
        <p class="eyebrow">
          if game.venue is :numbered(number) { "Floor {number}" } else { "A made floor" }
        </p>
        <h2 dir="auto">{game.name}</h2>
      </hgroup>
      <WishList/>
      <dl class="tally">
        <div><dt class="eyebrow">"Moves"</dt><dd id="moves">"{game.moves}"</dd></div>
        <div><dt class="eyebrow">"Par"</dt><dd id="par">"{game.venue.par()}"</dd></div>
      </dl>
      <div class="notes">
        if game.venue == :numbered(1) { <p>{story}</p> }
        <FloorLegend floor={game.trip.floor} hue={game.hue}/>
      </div>
      <div class="steering"><Pad/><Tools/></div>
    </aside>
  </div>
}

view Store() {
  <Scene name={game.name} hue={game.hue} trip={game.trip} time={game.time}>
    if game.shows_differences { <Differences floor={game.trip.floor}/> }
    if game.hint is some(:go(direction, _)) {
      <HintArrow from={game.trip.now().twins.ava.at} direction={direction}/>
    }
  </Scene>
}

live message: Text = game.hint.map(advice_text)
  else announcement(game.outcome)
  else mismatch()
  else game.shop?.tip
  else made_tip

fn advice_text(advice: Advice) -> Text {
  match advice {
    :go(direction, moves_left) => "Send Ava {direction.name}. From here, it can be done in {moves_left.with_noun("move", "moves")}."
    :undo(moves) =>
      "There's no way to the presents from here. Undo {moves.with_noun("move", "moves")}."
  }
}

fn mismatch() -> Text? {
  if game.is_moving { return none }
  twins = game.trip.now().twins
  :gift(hers) = game.trip.floor.tile(twins.ava.at) else return none
  :gift(his) = game.trip.floor.tile(twins.otto.at) else return none
  "A {hers.name} and a {his.name}? These two would never choose different things."
}

fn announcement(outcome: Outcome) -> Text? {
  match outcome {
    :shopping => none
    :bumped => "Oof! The twins walked right into each other."
    :spotted(:ava) => "“Otto? Is that you?” Ava spotted her brother."
    :spotted(:otto) => "“Ava? Is that you?” Otto spotted his sister."
    :spotted(:both) => "“What are you doing here?” The twins spotted each other."
    :bought(gift) => "Sold: one {gift.name}, twice. Neither suspects a thing."
  }
}

view Caption() {
  <div
    class="caption"
    class.meeting={game.outcome.is_meeting()}
    class.sold={game.outcome is :bought(_)}
  >
    <p role="status">{@message}</p>
    if game.outcome.is_meeting() {
      <button class="primary" autofocus on.click={keys.undo()}>"Take it back"</button>
    }
  </div>
}

view WishList() {
  <ul class="wishes">
    for i, gift in game.venue.gifts() key i {
      <li>
        <GiftPair gift={gift}/>
        if i == 0 { "One {gift.name} each" } else { "or one {gift.name} each" }
      </li>
    }
  </ul>
}

view Tools() {
  <div class="tools">
    <button disabled={not game.can_undo} on.click={keys.undo()}>
      <Icon name={icons.undo_2}/>"Undo"
    </button>
    <button disabled={game.moves == 0} on.click={game.restart()}>
      <Icon name={icons.rotate_ccw}/>"Restart"
    </button>
    <button on.click={game.ask_for_hint()}><Icon name={icons.lightbulb}/>"Hint"</button>
    <button
      aria-pressed={game.shows_differences}
      data-tip="Ring the squares that don't match their mirror images"
      on.click={game.toggle_differences()}
    >
      <Icon name={icons.scan_search}/>"Differences"
    </button>
  </div>
}
