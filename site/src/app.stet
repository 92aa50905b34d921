import icons { Icon }
import widgets/dialog
import widgets/shortcuts
import widgets/toasts
import widgets/tooltips
import ./bag_copies
import ./birthday { Birthday }
import ./elevator { Elevator }
import ./game
import ./help { Help }
import ./keys
import ./links { BrowserCopier, Copier, LinkToCopy }
import ./replay/replay { Replay }
import ./saved_floors
import ./saved_trips
import ./saving
import ./shelf { Shelf }
import ./shelf_copies
import ./shopping { Shopping }
import ./sound
import ./workshop/draft
import ./workshop/workshop { Workshop }

with Copier = BrowserCopier {}

// Nothing else on the page writes to the browser's storage, where the best routes are.
claim never uses Storage.set except [
  bag_copies.write,
  saved_trips.save,
  saved_trips.forget,
  shelf_copies.put,
  sound.toggle,
  draft.save,
]

// A card only leaves the shelf, and a route is only forgotten, once the player has been asked.
claim before saving.remove_floor(_) { dialog.confirm returned true }

claim before saved_floors.queue(change) {
  change is not :remove(..) or dialog.confirm returned true
}

var shows_help = false

view Page() {
  <main class="dark" on.keydown={keys.press(event)}>
    <header id="top">
      <h1>
        "The Same Present "
        <span class="ava">"Twice"</span>
        <span class="otto" aria-hidden="true">"Twice"</span>
      </h1>
      <Elevator/>
      <div class="extras">
        <IconButton
          label="The Workshop"
          icon={icons.hammer}
          aria-current={game.screen == :workshop}
          on.click={game.open_workshop()}
        />
        <IconButton
          label="The shelf"
          icon={icons.library}
          aria-current={game.screen == :shelf}
          on.click={game.open_shelf()}
        />
        <IconButton
          label="The birthday"
          icon={icons.cake}
          aria-pressed={game.screen == :birthday}
          on.click={game.toggle_birthday()}
        />
        <IconButton
          label={if sound.is_muted { "Turn sound on" } else { "Turn sound off" }}
          icon={if sound.is_muted { icons.volume_x } else { icons.volume_2 }}
          on.click={sound.toggle()}
        />
        <IconButton
          label="How to play"
          icon={icons.circle_question_mark}
          on.click={@shows_help = true}
        />
      </div>
    </header>
    match game.screen {
      :store => <Shopping/>
      :replay(purchase) => <Replay purchase={purchase}/>
      :birthday => <Birthday/>
      :workshop => <Workshop/>
      :shelf => <Shelf/>
    }
    if @shows_help {
      <Help on.close={@shows_help = false}><shortcuts.Sheet commands={keys.shortcut_list}/></Help>
    }
    <LinkToCopy/>
    <dialog.ConfirmDialog/>
    <toasts.ToastList/>
    <tooltips.Tooltips/>
  </main>
}

view IconButton(label: Str, icon: icons.Drawing, ...button) {
  <button class="icon" aria-label={label} data-tip={label} ...><Icon name={icon}/></button>
}
