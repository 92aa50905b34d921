// Copies a made floor's link, and opens the one that's in the address.
import browser
import router
import widgets/dialog
import widgets/toasts
import ./game
import ./rules/design { Design, Name }
import ./rules/link { Shared }
import ./rules/venue { Venue }
import ./rules/verdict { MadeFloor, verdict_on }

// The clipboard is behind a port of our own, so that a test can have it refuse.
pub port Copier {
  put(text: Str) within 5s -> copied | refused
}

pub data BrowserCopier {}

pub BrowserCopier is Copier {
  fn put(self, text: Str) -> Copier.put {
    if await Clipboard.write(text) { :copied } else { :refused }
  }
}

// The floor whose link is in the address.
var linked: Venue? = none

// A link that the browser wouldn't copy.
var uncopied: Text? = none

pub action share(made: MadeFloor, name: Name) {
  restart if running

  link = "{window.origin}/#{Shared { design: Design.of(made.floor), name }.fragment()}"
  if (await Copier.put(link)) == :copied {
    toasts.show("Link copied.", kind: :success)
  } else {
    @uncopied = link
  }
}

// A link that's pasted into an open tab changes the address without loading the page again.
task open_link {
  restart on router.fragment()

  @linked = none
  if router.fragment().is_empty() { return }
  shared =
    Shared.read(router.fragment()) else return refuse("That link is cut short or unreadable.")
  made = verdict_on(shared.design).made_floor()
    else return refuse("That link's floor has no par, so it can't be played.")
  game.play(made, shared.name)
  @linked = :made(made)
}

fn refuse(why: Str) {
  toasts.show(why, kind: :error, duration: 0s)
  router.replace("/")
}

task leave_link {
  run while @linked is some(venue) and (game.venue != venue or game.screen != :store)

  router.replace("/")
}

pub view LinkToCopy() {
  link = @uncopied else return

  <dialog.Dialog class="by-hand" aria-label="Copy the link" on.close={@uncopied = none}>
    <h2>"Copy the link"</h2>
    <p>"This browser wouldn't copy it for you. Please copy it by hand."</p>
    <textarea
      aria-label="Link"
      readonly
      autofocus
      value={link}
      on.mount={element.select()}
    ></textarea>
    <button class="primary" on.click={@uncopied = none}>"Done"</button>
  </dialog.Dialog>
}
