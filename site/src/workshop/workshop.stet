// The screen on which a floor is built.
import icons { Icon }
import widgets/menus
import ../game
import ../links
import ../rules/departments { department, floor_plan, top_floor }
import ../rules/design { Brush, Design, all_tiles, most_code_points, name_from, or_untitled }
import ../rules/listings { Listing }
import ../rules/verdict { MadeFloor, Verdict, most_kinds, verdict_on }
import ../saved_floors
import ../saving
import ./board { Board }
import ./draft
import ./tiles { TilePicture, label_of }

const brushes: List<Brush> = [Brush.entrance] + all_tiles.map(tile => Brush.tile(tile))

pub view Workshop() {
  // It's worked out with each change, so it can't be an earlier draft's.
  live verdict = verdict_on(draft.design)

  <div class="screen workshop">
    <div class="stage">
      <div class="bench">
        <Board marked={if @verdict is :endless(ring) { ring } else { [] }}/>
      </div>
      <div class="caption" class.playable={@verdict is :playable(_)}>
        <p role="status">
          {in_words(@verdict, draft.design)}
          if card_in_the_way() is some(other) {
            " “"<bdi>{other.name}</bdi>"” has this floor, so Update is disabled."
          }
        </p>
      </div>
    </div>
    <aside class="panel">
      <h2>"The Workshop"</h2>
      <Brushes/>
      <div class="tools">
        <label class="mirror">
          <input type="checkbox" checked={draft.mirrors} on.change={draft.set_mirror(checked)}/>
          "Mirror"
        </label>
        <button disabled={not draft.can_undo} on.click={draft.take_back()}>
          <Icon name={icons.undo_2}/>"Undo"
        </button>
        <StartFrom/>
      </div>
      <NameField/>
      <Onward made={@verdict.made_floor()}/>
      <p id="board-help">
        "Click or drag to paint. Or choose a square with the arrow keys, and press or hold Space."
      </p>
    </aside>
  </div>
}

fn in_words(verdict: Verdict, design: Design) -> Text {
  match verdict {
    :bad_entrance if design.entrance == design.entrance.mirrored() =>
      "The entrance can't be on the middle column, or the twins would come in on one square."
    :bad_entrance =>
      "The entrance can't be opposite a counter, a display or a walkway. Otto comes in there."
    :too_many_kinds(kinds) => "There are more than three kinds of gift. Take away {(kinds - most_kinds).with_noun("kind", "kinds")}."
    :no_pair => "No kind of gift is on two squares. The twins need a matching pair."
    :endless(_) => "The marked squares would carry a twin round for ever."
    :unwinnable => "This floor can't be won. No moves get both twins to matching gifts unseen."
    :playable(made) => "Par is {made.par}. This floor is ready to play."
  }
}

view Brushes() {
  <fieldset>
    <legend class="eyebrow">"Brush: {label_of(draft.brush)}"</legend>
    <div class="brushes">
      for i, brush in brushes key i {
        <label data-tip={label_of(brush)}>
          <input
            type="radio"
            name="brush"
            aria-label={label_of(brush)}
            checked={brush == draft.brush}
            on.change={draft.choose(brush)}
          />
          match brush {
            :tile(tile) => <TilePicture tile={tile}/>
            :entrance => <TilePicture tile={:carpet} entering={:ava}/>
          }
        </label>
      }
    </div>
  </fieldset>
}

fn play(made: MadeFloor) {
  game.play(made, draft.name)
  draft.set_card(draft.design.code())
}

fn update_and_play(card: Listing, made: MadeFloor) {
  if saving.update_card(card, made.floor, or_untitled(draft.name)) { game.visit(:made(made)) }
}

// The draft's card, if that's on the shelf and has another floor.
fn card_to_update() -> Listing? {
  code = try draft.card
  if code == draft.design.code() { none } else { saved_floors.find(code) }
}

// Another card that has the draft's floor, and so rules out the update that's on offer.
fn card_in_the_way() -> Listing? {
  if card_to_update() is none { none } else { saved_floors.find(draft.design.code()) }
}

view Onward(made: MadeFloor?) {
  <div class="tools onward">
    <button class="primary" disabled={made is none} on.click={play(made else return)}>
      <Icon name={icons.play}/>"Play"
    </button>
    if card_to_update() is some(card) {
      <button
        class="update"
        aria-label="Update and play"
        aria-describedby="card-name"
        disabled={made is none or card_in_the_way() is not none}
        on.click={update_and_play(card, made else return)}
      >
        <span>"Update and play"</span>
        <small id="card-name" dir="auto">{card.name}</small>
      </button>
    }
    <button
      disabled={made is none}
      on.click={links.share(made else return, or_untitled(draft.name))}
    >
      <Icon name={icons.link}/>"Copy link"
    </button>
  </div>
}

// The browser draws a paste before the name can be cut, so it mustn't take all of a huge one. This
// is room for two names in UTF-16, and a little more, so it never cuts a character that would have
// fit.
const longest_paste = 4 * most_code_points + 2

view NameField() {
  // Only a field that's tied to a var gives up what was typed beyond the limit.
  var typed: Text = draft.name

  task follow_draft {
    restart on draft.name, @typed

    @typed = draft.name
  }

  <label class="name">
    "Name"
    <input
      placeholder="Untitled"
      autocomplete="off"
      maxlength={longest_paste}
      dir="auto"
      value={edit @typed}
      on.input={draft.rename(@typed)}
    />
  </label>
}

view StartFrom() {
  <menus.Menu>
    view label() { "Start from" }
    <menus.MenuItem on.click={draft.start_from(Design.blank(), "")}>"Blank"</menus.MenuItem>
    for number in 1..=top_floor {
      name = name_from(department(number).name)
      <menus.MenuItem on.click={draft.start_from(Design.of(floor_plan(number)), name)}>
        "Floor {number}: {name}"
      </menus.MenuItem>
    }
    for listing in saved_floors.cards key listing.code() {
      <menus.MenuItem
        on.click={draft.start_from(
          Design.of(listing.floor),
          listing.name,
          model_card: listing.code(),
        )}
      >
        "Shelf: {listing.name}"
      </menus.MenuItem>
    }
  </menus.Menu>
}
