# The Same Present Twice

This is a puzzle game in a web page. Ava and Otto are twins, and each has slipped out to buy the other a birthday present. You steer Ava through a department store, and Otto mirrors every move. Use the counters, polish and moving walkways to knock them out of step, and get them onto matching gifts without either seeing the other.

## Running it

The game is written in Stet, and drawn in HTML and SVG. Stet's pages are experimental, and this one has only been tried in Chromium. You need Node 22.15 or later, and Chromium for the tests.

    stet run --watch    # serves the page, and prints its address
    stet test           # runs the tests
    stet prove          # proves the claims
    stet release        # writes the site to site/dist

To try it, run `stet run --watch`, and open the address that it prints. On floor 1, press these arrow keys:

    up, up, left, up, up, right, up, up, right

The caption says "Sold: one perfume, twice. Neither suspects a thing." A receipt then shows perfume × 2, 9 moves, a par of 9 and three stars. Beside it, the security camera replays your moves from overhead, and lists one near miss: "Saved by a display", at 4.0 paces. Press Enter to go on to floor 2.

## Playing

A **floor** is one puzzle, on a plan of 13 by 8 squares. The store has twelve, and the numbered buttons open any of them. A **trip** is one attempt at a floor, and its **route** is the list of your moves. It ends when the twins meet, or when they make a purchase, which wins the floor. **Par** is the fewest moves that can win.

Steer with the arrow keys, WASD, the pad or a one-finger swipe. Z undoes, R restarts the floor, H gives a hint, and X rings the squares that differ from their mirror images. The cake opens the birthday, which shows your presents and replays so far.

The hammer opens the Workshop, where you can make floors of your own. The **draft** is the one plan that you're painting there. Choose a brush, and click, tap or drag. On the keyboard, the arrows choose a square, Space or Enter paints it, holding either while moving is a drag, and Z undoes.

"Play" puts the draft's floor on the **shelf**, where it has a **card** with its name, par and stars. If you then change the draft, "Update and play" puts the new floor on the same card, and "Play" keeps it beside the original. "Copy link" lets you send a floor to a friend.

## The rules

### In the store

- **The controls are mirrored.** On every tick, Otto gets Ava's control with left and right swapped. A move is one tick with a control, and then ticks with none until both twins have stopped. A twin who's blocked still turns. A ring of walkways would be cut off after 416 ticks, but no floor that can be played has one.
- **Only the store makes their motion differ.** Walls, counters and displays stop a twin, polish keeps one sliding, and a walkway carries one its own way.
- **They spot each other only along a clear line within view.** A twin sees 45 degrees to each side, for five and a half squares. The line joins the middles of their squares, and is blocked if it touches a display or the coats, even at a corner or an end. That's checked on every tick. Twins who land on one square or change places have bumped, which is also a meeting.
- **A purchase needs both at the same kind of gift together,** on a tick when they don't meet.
- **Par earns three stars,** up to half as many moves again earns two, and any more earns one. Undo and hints are free.
- **A near miss** is a run of ticks in which just one thing saved them: something tall was in the way, both were looking elsewhere, or they were up to a square out of range. A change in what saved them begins another, but displays and coats count as one thing.
- **The replay holds at each near miss,** on the first tick when they were nearest, and names it there. Behind something tall, it's "Hidden by the coats" if a twin is in the coats or no display is on the line, and otherwise "Saved by a display". A square of that kind on the line is outlined.
- **Undo takes back one whole move.** With no moves, a fresh press brings back, whole, the unfinished trip that the floor's last Restart threw away. A held key stops short of that, and a key that's down when the trip comes back does no more until it's pressed again. The thrown-away trip is forgotten once it's back, at a purchase on that floor, and at a reload. A Restart with no moves changes nothing.
- **An unfinished trip waits on its floor** while you visit another or watch an old replay, and Z and R don't touch it from there.
- **Every screen opens at its top.** A floor or a replay has its whole picture in sight, however it's opened, on phones from 320 by 568 upright and 667 by 375 sideways. The buttons may need scrolling. After a purchase, Enter leads on.

### In the Workshop

- **The draft** starts as carpet, with floor 1's entrance. "Start from" replaces it, name and all, with a blank or a copy of any floor in the store or on the shelf.
- **The entrance brush** moves the entrance, and makes its new square carpet. It changes no other square, even with Mirror on or in a drag. Other brushes skip the entrance.
- **Mirror** also paints the mirror square, with left and right walkways swapped. On the middle column, the brush paints just what it shows.
- **Undo** takes back one stroke or "Start from" that changed something, and never a move. Undoing a stroke leaves the name alone. The steps are forgotten at a reload, and when another tab changes the draft or its card.
- **A name** is any text of up to 24 characters, counting an emoji as one, and up to 500 Unicode code points. A longer one that's typed, pasted or already saved keeps the whole characters that fit, and its card keeps its floor and stars. A link with a longer one is unreadable. A blank name is "Untitled".
- **The verdict** is always on the present draft. It's the first of these that applies: the entrance is refused; there are more than three kinds of gift; no kind is on two squares; a ride would go round for ever, even out of reach; it can't be won; or its par. An entrance is refused on the middle column, or opposite a counter, a display or a walkway. An endless ride's own squares are marked, and not those that only lead into it.
- **Every floor that can be played can be won, and its par is the fewest moves,** wherever it came from. "Play", "Update and play" and "Copy link" need a par, and no link or saved text holds one.

### On the shelf

- **A made floor plays like the twelve.** Its wish list has the kinds that are on two squares or more, and its replay leads on to the shelf. The birthday counts only the twelve, and a copy of one of them is a floor of its own.
- **Each made floor that was played or opened by link has a card,** with the one that was added last at the top. Floors with the same squares and entrance are one floor, under the name that the Workshop or a link last gave it. Painting, Undo and "Copy link" change no card.
- **The draft remembers its card:** the one that it was last played as, or that "Start from" copied, whichever came later. Starting from a blank or one of the twelve leaves it with none. Undoing a "Start from" brings back the card that it had, even if that's been updated since. If the card is removed and the same floor is added again, that's the draft's card.
- **"Update and play" puts the draft's squares, entrance and name on the draft's card,** and opens the floor. It's offered, with the card's name, when that card is on the shelf and has another floor. It's disabled while another card has the draft's floor, and the Workshop names that card. The updated card keeps its place, shows the new floor's own par and stars, and is still the draft's card. No other card changes, and nor does their number. An update doesn't ask first, since the old floor's best route and trip are only put out of sight. They come back if that floor does, by a link, "Play" or an update. Until then that floor has no card, and the page doesn't open on it.
- **Remove** asks first, and forgets the floor's route and trip.
- **A link gives back the very floor and name that were shared,** even if its card has since been updated, and holds no route. Opening it shows that floor, and leaves the draft alone. It leaves the address once you go to another floor or screen. If the browser won't copy a link, it's shown to be copied by hand.
- **A link that's cut short or unreadable, or whose floor would get no par,** brings a message, and adds nothing. Anything after a `#` in the address is taken for a link.

### What the browser keeps

These rules cover made floors as well as the twelve.

- **Each floor's best route is kept.** Saving never loses or worsens one, and nor does anything that's done to an unfinished trip or its saved text. Of two routes that are as short, the newer is kept. Stars, routes and trips belong only to the floor that they were played on, and nothing that's done with one floor changes another's.
- **An unfinished trip outlasts a reload,** even if it ended in a meeting, and comes back just as it was played. One that was restarted, or ended in a purchase, doesn't come back.
- **The page opens on the floor whose trip was changed last,** if that trip is unfinished and has a move. Otherwise it opens on the first floor with no stars, or floor 1. Clearing away a purchase to try again doesn't count as a change.
- **Tabs share the shelf, the draft and the draft's card,** which all outlast a reload, and they don't lose each other's floors. One tab never changes the trips of another that's open. After a reload, each floor has the trip that was changed last, in whichever tab.
- **If a tab is still on a floor that another has removed or replaced,** the next change to its trip there puts the floor back on a new card. A removed floor comes back without its old route.
- **A purchase, floor, name or update that can't be saved waits in its tab,** with a warning, while that's open. A waiting purchase has its stars and replay there. The tab's next purchase saves all that's waiting, and the shelf's changes are also saved with its next floor, or by "Save again".
- **An update is saved whole or not at all.** However little room there is, a reload finds it done or not done, with one card, which is still the draft's card. While it waits, other tabs see it as not done, and whatever its tab does to the old floor or the new waits with it. It's dropped if another tab updates or removes that card, or gives the new floor a card. If another tab updates a card that has a waiting purchase, that purchase is kept out of sight.
- **Damage costs only what's damaged.** A saved floor that can't be read is left out. If a trip can't be read or played, or its last change couldn't be saved, a reload leaves that floor at its start. There's no warning when a trip can't be saved.

## Limits

These are the limits on what's kept.

- Two tabs that buy within milliseconds of each other may lose one purchase.
- The best routes and the made floors are saved twice, and there's no message if neither copy can be read. The next purchase then sets the twelve's unreadable routes aside under another key, and playing a made floor again saves over its copies.
- Unfinished trips and the draft may not outlast a crash of the browser. A floor that was removed or replaced just before a crash may come back, which can half undo an update.
- If "Play" had room for only one of a floor's two copies, and another tab then updates that card, the old floor comes back as a second card. That was seen with 700 characters to spare.
- Remove leaves the stars of a card's earlier floors. Their routes and trips stay in storage until each is brought back and removed.
- With 200 cards, the shelf takes about a second and a half to open, since it works out every par. An update takes about 80 ms, or 300 ms if 1,000 replaced floors also have routes.

These are the limits on what's shown, and on the keys.

- A caption can say "A umbrella", and a hint's arrow can be cut off at the store's edge.
- The replay says "They never came close" whenever there's no near miss.
- On a 390 by 800 touch screen, the Workshop's last buttons can need scrolling, and "Link copied." covers some.
- On a phone that's on its side, the store leaves out its legend and the story. Both are in the help.
- A name that's too wide for the "Update and play" button, the Workshop's caption or the replay's monitor ends in "…".
- Forced high-contrast colors aren't supported. With them, the Workshop's plan has no squares, and neither the keyboard's square nor the chosen brush is marked.
- The letter keys go by the letter, and not by its place. So on other keyboard layouts WASD may be scattered, and on one such as Russian, letter keys do nothing. The arrows and the buttons work on any.

## What's proved

Stet's compiler proves these for any floor that can be played. They're about the rules, and not the page that uses them. Saving is proved one step at a time, and not from end to end.

- **Controls.** On every tick the twins get mirrored controls, and the store treats them alike. They always face mirrored ways, and nothing follows a meeting or a purchase.
- **Motion.** In a symmetrical store they stay mirror images. In any store, their steps are mirrored unless they're being carried differently or just one is blocked. A walkway carries a twin its own way, and polish the way that they came, until something is in the way. Nothing else carries, and only walls, counters and displays block. Nobody is ever inside a counter or a display. A move runs until both have stopped, the trip ends, or the 416 ticks are up.
- **Sight and meetings.** The twins bump exactly when they come to one point during a tick. Otherwise, one spots the other exactly when that one is within view, and the line has no point in a display or the coats. No meeting goes unnoticed, even at the entrance.
- **Purchases.** One happens exactly when both stand on gifts of one kind and haven't met. They never buy the same single item, and the stars follow from the moves and par.
- **Near misses.** They cover every tick on which just one thing saved the twins, and no other. They're in order, and don't overlap, and an unbroken stretch behind something tall is exactly one. Each is rightly named at its nearest tick, and the square that's chosen for its outline is on the line, and of the kind named. The replay never runs past a tick that it's told to hold at.
- **Hints.** A hint's move begins a shortest route, and its count is right. "There's no way to the presents from here" is true, and the number of moves to undo is the fewest that opens a way.
- **Undo.** It leaves the trip as it was before its last move. With no moves, it brings back the very trip that the last Restart threw away, once. That trip waits through moves, their undoing and a Restart with no moves, and a purchase forgets it.
- **Best routes on the twelve.** Adding one purchase makes it its floor's best unless a shorter one is known, and changes no other floor's. Where two saved copies differ, each floor gets the shorter route. A saved route gives back the very trip that was played.
- **Unfinished trips.** A trip's saved text gives back that very trip on its own floor, and nothing on another. A trip with no moves, or one that ended in a purchase, has no such text. Even a damaged text gives either the whole trip that it spells out, or no moves.
- **Brushes.** Painting a square changes just that square and, with Mirror, its mirror image. The entrance is always carpet.
- **The verdict.** It's the first of the six that applies. A made floor that's played can be won in par and no fewer moves, and no move on it is cut short by the 416 ticks.
- **Links.** The text after the `#` reads back as the very squares, entrance and name that were put in it.
- **The shelf.** A card's saved text gives back its floor, name, place and best route, and never another floor's. Adding one change to a floor keeps the shorter route and the later name. Neither that nor removing a floor changes any other. The shelf lists just the floors that have cards, newest first. Remove only acts after a question was answered yes.
- **Updates.** An update touches no other card or third floor, leaves as many cards as there were, and changes no floor's best route. Unless it's refused, it gives the card the very floor that it's handed, keeps its place, and leaves the old floor with no card. If it's dated after every earlier change, the card gets the name too, and it's refused only if the card has gone or a card already has that floor.
- **Nothing is saved in another's place.** A route or a trip always belongs to the floor that it was played on, and no two floors share a key for their trips. Trips are written only under `trip/` in the browser's storage, and the shelf only under `shelf/`. The compiler also checks that nothing else writes there, apart from the best routes, the draft and the sound button.

## What's only tested

- The page hands each rule the right floor, trip or draft, and draws its answer. That covers the keys, held keys, buttons, swipes, strokes, captions and pictures, and where the replay holds.
- Each of the twelve can be won in its written par and no fewer moves, its plan is read rightly, and its slides and rides end by themselves.
- The search for a route comes to an end. A ride that ends by itself takes no more than 416 ticks, and up, down, left and right point the right ways.
- A made floor's wish list and its marked squares are right.
- An unfinished trip changes only by a move, Undo or Restart on its own floor, and the page opens on the right floor.
- No best route, trip, card or draft is lost by a save, a reload, an update, a second tab, full storage or damage to one copy, beyond what's said above. What an earlier version saved or shared still opens.
- What can't be saved waits, and is saved later. An update is saved whole or not at all, and is dated after every earlier change.
- The draft has the right card, and "Update and play" is offered at the right times. Undo in the Workshop takes back the right step, and Remove forgets a floor's route and trip.
- A long name is cut between whole characters, and a huge paste doesn't freeze the page. A damaged link is refused, which rests on a checksum, and a link leaves the address at the right time.
- The screens fit phones, and open in sight. The phones are emulated.
- The right notes are chosen, though no test hears them.

The rules are also compared, on random floors, with a plain second version of the game in rules/model.tests. No test kills a browser, so crashes were only tried by hand.

## The code

The source is in site/src, with each file's tests beside it. playing.tests, building.tests and phones.tests have the tests' helpers.

| Where | What it has |
|-|-|
| rules/ | The game, its floor plans and the shelf's rules, with most of the claims, and no vars or views |
| app.stet, game.stet | The page's frame, and which screen, floor and trip are showing |
| keys.stet, controls.stet | The keyboard, and the pad and swipes |
| scene/, replay/, workshop/ | The store's picture, the replay, and the draft with its screen |
| progress.stet, saved_floors.stet, saved_trips.stet | This tab's best routes on the twelve, its shelf, and the saved trips |
| saving.stet | When purchases and made floors are saved, and what's saved with them |
| bag_copies.stet, shelf_copies.stet | The browser's two copies of the best routes, and of the shelf |

The page uses Stet's look, icons, dialog, menus, toasts, tooltips, shortcuts and extra/undo. Steering has its own key handler, since it has to tell a held key from a fresh press. The floor buttons aren't widgets/tabs, whose arrow keys would take over from steering. The near misses and the shelf's cards each have one order, and the Workshop's plan has no rows of data, so none of them uses extra/data_table. The shelf isn't in `storage.records`, which loads too late to choose the opening floor.
