// What each key does, and what it may go on doing while it's held.
import widgets/shortcuts
import ./game
import ./rules/grid { Direction }
import ./workshop/draft

pub type Command = steer(Direction) | undo | restart | hint | differences | undo_in_workshop

pub live shortcut_list = [
  shortcuts.Command { id: Command.undo, label: "Undo a move or a restart", keys: "z" },
  shortcuts.Command { id: Command.restart, label: "Restart the floor", keys: "r" },
  shortcuts.Command { id: Command.hint, label: "Get a hint", keys: "h" },
  shortcuts.Command { id: Command.differences, label: "Show the differences", keys: "x" },
]

table direction_of_key(key: Str) -> Direction? {
  "arrowup" or "w"    => :up
  "arrowleft" or "a"  => :left
  "arrowdown" or "s"  => :down
  "arrowright" or "d" => :right
  else                => none
}

var listener = shortcuts.Listener()

// A key is spent if Undo has brought back a trip since it went down. It then does nothing at all,
// even on a button that has the focus, until it's pressed again.
var is_spent = Map<Text, Bool>()

pub fn press(event: KeyEvent) {
  key = event.key.lower_ascii()
  if not event.repeat { @is_spent[key] = false }
  if @is_spent.get(key) == true { return event.prevent_default() }
  command = command_for(event) else return
  if not event.repeat or may_repeat(command) { run(command) }
}

fn may_repeat(command: Command) -> Bool {
  match command {
    // Moves mustn't pile up before the player has seen them.
    :steer(_) => not game.is_moving
    // It takes a fresh press to undo a Restart.
    :undo => game.moves > 0
    :undo_in_workshop => true
    :restart | :hint | :differences => false
  }
}

// The store's buttons undo through here too, since a key may be down when one is clicked.
pub fn undo() {
  if game.moves == 0 and game.can_undo {
    for _, edit spent in @is_spent { spent = true }
  }

  game.undo()
}

// The browser doesn't act on a key that this finds a command for.
fn command_for(event: KeyEvent) -> Command? {
  if game.screen != :workshop and not game.is_trip_showing { return none }
  shortcut = @listener.press(event, @shortcut_list)
  if game.screen == :workshop {
    return if shortcut == :undo { :undo_in_workshop } else { none }
  }

  shortcut else steering(event)
}

fn steering(event: KeyEvent) -> Command? {
  if game.screen != :store or event.ctrl or event.meta or event.alt { return none }
  direction = try direction_of_key(event.key.lower_ascii())
  event.prevent_default()
  :steer(direction)
}

fn run(command: Command) {
  match command {
    :steer(direction) => game.steer(direction)
    :undo => undo()
    :restart => game.restart()
    :hint => game.ask_for_hint()
    :differences => game.toggle_differences()
    :undo_in_workshop => draft.take_back()
  }
}
