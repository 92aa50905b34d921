// The story, the key to the store's furniture, and the instructions.
import widgets/dialog
import ./rules/floor { Floor, Tile }
import ./scene/fixtures { Coats, Counter, Display }
import ./scene/ground { Polish, Walkway }
import ./rules/grid

pub const story = "It's their birthday tomorrow, and each twin has slipped out to buy the other a surprise. As always, they've had the same idea."

table Feature | label: Str | effect: Str {
  counter     | "Counters" | "block the way, not the view"
  display     | "Displays" | "block the way and the view"
  polish      | "Polish"   | "keeps a twin sliding"
  walkway     | "Walkways" | "carry a twin along"
  coats       | "Coats"    | "block the view, not the way"
}

table feature_of(tile: Tile) -> Feature? {
  :counter    => :counter
  :display    => :display
  :polish     => :polish
  :walkway(_) => :walkway
  :coats      => :coats
  else        => none
}

fn has_feature(floor: Floor, feature: Feature) -> Bool {
  grid.cells.any(cell => feature_of(floor.tile(cell)) == feature)
}

pub view FloorLegend(floor: Floor, hue: Int) {
  <Legend features={Feature.all.filter(feature => has_feature(floor, feature))} hue={hue}/>
}

view Legend(features: [Feature], hue: Int) {
  <ul class="legend">
    for feature in features {
      <li>
        <svg viewBox="0 -18 64 86" aria-hidden="true">
          match feature {
            :counter => <Counter hue={hue} variety={0}/>
            :display => <Display hue={hue} variety={0}/>
            :polish => <Polish/>
            :walkway => <Walkway direction={:right}/>
            :coats => <Coats/>
          }
        </svg>
        <span><b>{feature.label}</b>" {feature.effect}"</span>
      </li>
    }
  </ul>
}

// Its children list the keyboard's shortcuts.
pub view Help(on.close, children: view()) {
  <dialog.Dialog class="help" aria-label="How to play" on.close={on.close()}>
    <h2 tabindex="-1" autofocus>"How to play"</h2>
    <p>{story}</p>
    <p>
      "Steer "
      <b class="ava">"Ava"</b>
      " with the arrow keys, WASD, the pad or a swipe. When she goes left, "
      <b class="otto">"Otto"</b>
      " goes right. Use the store to knock them out of step, and get them onto the same kind of gift at the same moment."
    </p>
    <p>
      "Each twin sees the squares that are tinted in their color, and every move turns them both. "
      "If one sees the other, or they bump, you'll have to take the move back. Finish in par for three stars."
    </p>
    <p>
      "The hammer opens the Workshop, where you can build a floor and send it to a friend. The shelf beside it keeps those floors."
    </p>
    <div class="reference">
      <Legend features={Feature.all} hue={330}/>
      children()
    </div>
    <button class="primary" on.click={on.close()}>"Let's go shopping"</button>
  </dialog.Dialog>
}
