# The Same Present Twice

A puzzle game in a web page. Ava and Otto are twins, and each has slipped out to buy the other a birthday present. You steer Ava, and Otto mirrors her. On each of twelve floors, use counters, polish and moving walkways to knock them out of step, and get them onto matching gifts without either seeing the other. The security camera then replays the trip from overhead, and stops at every near miss. Players can build more floors, and send them to friends by link.

It's written in Stet, and drawn in HTML and SVG. Stet's pages are experimental, and this one has only been tried in Chromium.

    stet run --watch    # serves the page, and prints its address
    stet test           # runs the tests, which need Node 22.15 or later, and Chromium
    stet prove          # proves the claims
    stet release        # writes the site to site/dist

## Playing

Steer with the arrow keys, WASD, the pad or a one-finger swipe. Z undoes a move or a Restart, R restarts the floor, H gives a hint, and X rings the squares that differ from their mirror images. The numbered buttons open any floor, and the cake shows the birthday, with your presents and replays so far.

Par is the fewest moves that a floor can take, and earns three stars. Up to half as many again earns two. Undo and hints are free. An unfinished trip waits on its floor while you visit another or watch an old tape, and Z and R don't touch it from there. The browser keeps your best route and your unfinished trip on each floor.

## The rules

- **The controls are mirrored.** On every tick, Otto gets Ava's control with left and right swapped. A move is one tick with a control, and then ticks with none until both twins have stopped sliding or riding, or for 416 ticks if a plan has a ring of walkways. No floor that can be played has one. A twin who's blocked still turns.
- **Only the store makes their motion differ.** Walls, counters and displays stop a twin, polish keeps one sliding, and a walkway carries one its own way.
- **They spot each other only along a clear line within view.** A twin sees 45 degrees to each side, for five and a half squares. The line runs between the middles of their squares, and is blocked if it touches a display or the coats, even at a corner or an end. That's checked on every tick, including those of a slide. Twins who land on one square or change places have bumped, which is also a meeting.
- **A purchase needs both at the same kind of gift together,** on a tick when they don't meet.
- **A near miss** is a run of ticks in which just one thing saved them: something tall was in the way, both were looking elsewhere, or they were up to a square out of range. Twins saved by two things at once have no near miss. A change in what saved them begins another, but displays and coats count as one thing. The replay holds at the tick when they were nearest, or the first such tick.
- **A near miss is named at its nearest tick.** Behind something tall, it's "Hidden by the coats" if a twin is standing in the coats or no display is on the line, and otherwise "Saved by a display". The replay outlines a square of that kind on the line.
- **Each twin comes in on a square of their own.** A plan is refused if its entrance is on the middle column, or is opposite a counter, a display or a walkway.
- **Undo takes back one whole move, and saving never loses or worsens a best route.** Of two routes that are as short, the newer is kept.
- **A purchase that can't be saved stays in its tab** while that's open, with its stars and tape. The player is warned, and it's saved along with that tab's next purchase.
- **A replay or a floor opens with its whole picture in sight,** however it's opened, on phones from 320 by 568 upright and 667 by 375 sideways. Every screen opens at its top, and the buttons may need scrolling. After a purchase, Enter leads on.
- **Undo takes back a Restart.** When a floor's trip has no moves, Undo brings back, whole, the unfinished trip that the floor's last Restart threw away. That takes a fresh press, so a held key stops at no moves. The trip then stays whole until something is pressed again: a key that's already down does no more, however long it's held. A Restart with no moves changes nothing. The thrown-away trip is forgotten once it's brought back, at a purchase on that floor, and at a reload.
- **An unfinished trip outlasts a reload,** even if it ended in a meeting. One that was restarted, or ended in a purchase, doesn't come back. The page opens on the floor whose trip was changed last, if that trip is unfinished and has a move, and otherwise on the first floor with no stars, or floor 1. Clearing away a purchase to try again doesn't count as a change.
- **One tab never changes the trips of another that's open.** After a reload, each floor has the trip that was changed last, in whichever tab.
- **A trip that comes back is the very trip that was played, on its own floor.** So if its saved text can't be read or played, or its last change couldn't be saved, a reload leaves that floor at its start. Play goes on with no warning when a trip can't be saved.
- **Nothing that's done to an unfinished trip, or to its saved text, loses or worsens a best route.**

## Made floors

The Workshop, in the header, holds one draft. Choose a brush, and click, tap or drag on the plan. On the keyboard, the arrows choose a square, Space or Enter paints it, and holding either while moving is a drag. Z undoes there too.

- **The draft outlasts a reload,** and all tabs share it. It starts as carpet, with floor 1's entrance. "Start from" replaces it, name and all, with a blank or a copy of any of the twelve or of a floor on the shelf.
- **The draft remembers its card** on the shelf: the one that it was last played as, or that "Start from" copied, whichever came later. Starting from a blank or one of the twelve leaves it with none, and undoing a "Start from" brings back the card that it had, even if that's been updated since. The card is part of the draft, so it outlasts a reload, and tabs share it. If it's removed and the same floor is added again, that's the draft's card.
- **The entrance brush** moves the entrance, and makes its new square carpet. It changes no other square, even with Mirror on or in a drag. Other brushes skip the entrance.
- **Mirror** also paints the mirror square, with left and right walkways swapped. On the middle column, the brush paints just what it shows.
- **Undo in the Workshop** takes back one stroke or "Start from", and never a move. One that changed nothing doesn't count. Undoing a stroke leaves the name alone. The steps are forgotten at a reload, and when another tab changes the draft or its card.
- **A name** is any text of up to 24 characters, counted as a reader would, so an emoji is one, and of up to 500 Unicode code points. One that's typed, pasted or already saved keeps as many whole characters as fit, and its card keeps its floor and stars. A link whose name has more is unreadable. A blank one is "Untitled".
- **The verdict** is always the present draft's. It's the first of these that applies: the entrance is refused; there are more than three kinds of gift; no kind is on two squares; a ride would go round for ever, even out of reach; it can't be won; or its par. An endless ride's own squares are marked, and not those that only lead into it. "Play", "Update and play" and "Copy link" need a par.
- **Every floor that can be played can be won, and its par is the fewest moves,** wherever it came from. No link or saved text holds a par.
- **A made floor plays like the twelve.** Its wish list has the kinds that are on two squares or more, and its replay leads on to the shelf. The birthday counts only the twelve, and a copy of one of them is a floor of its own.
- **The shelf** has every made floor that was played or opened by link, with the one that was added last at the top. Floors with the same squares and entrance are one floor, under the name that the Workshop or a link last gave it. Removing one asks first, and forgets its route and trip. If another tab is still on that floor, the next change to its trip there puts the floor back, without the old route.
- **"Update and play"** is offered, with the card's name, when the draft's card is on the shelf and its squares or entrance differ from the draft's. It puts the draft's very squares, entrance and name on that card, and opens the floor. The card keeps its place, shows the new floor's par, and is still the draft's card. "Play" keeps a variation beside the original, and painting, Undo and "Copy link" change no card.
- **An update changes only the card that its button names, and never changes how many cards there are.** While another card has the draft's squares and entrance, Update is disabled, and the Workshop says so, with that card's name. A floor that's only kept out of sight has no card, so it's not in the way.
- **An update is saved whole or not at all.** However little room there is, a reload finds it either done or not done, with one card, which is still the draft's card. Until it's saved, other tabs see it as not done, and whatever its tab does to the old floor or the new waits with it. If another tab meanwhile updates or removes that card, or gives the new floor a card, the waiting update is dropped.
- **An update loses no route or trip, so it doesn't ask first.** The card shows its new floor's own stars. The old floor's best route and trip are kept out of sight, and come back if that floor does, by a link, "Play" or another update. Until then the page doesn't open on it. If another tab is still on the old floor, the next change to its trip there puts it back as a new card.
- **The rules above for best routes and unfinished trips cover made floors,** and two tabs don't lose each other's floors. A floor, a name or an update that can't be saved stays in its tab, with a warning, just as a purchase does. It's saved with that tab's next purchase or floor, or by "Save again". If another tab updates a card meanwhile, an unsaved purchase on its old floor is kept out of sight. A saved floor that's damaged is left out, and costs no other.
- **Stars, routes and trips belong only to the floor that they were played on.** Nothing that's done with one floor changes another's.
- **A link gives back the very floor and name that were shared,** even if its card has since been updated, and holds no route. Opening it shows that floor, and leaves the draft alone. Once the player goes to another floor or screen, the link leaves the address. If the browser won't copy a link, it's shown to be copied by hand.
- **A link that's cut short or unreadable, or whose floor would get no par,** brings a message, and adds nothing. Anything after a `#` in the address is taken for a link.

## Limits

- Two tabs that buy within milliseconds of each other may lose one purchase.
- The best routes are saved twice. If neither copy can be read, the page shows no progress and no message, and the next purchase sets the unreadable text aside under another key.
- Unfinished trips and the draft may not outlast a crash of the browser, and a floor that was removed or replaced just before one may come back, so a crash can half undo an update.
- Each made floor is saved twice too, with its route. If neither copy can be read, it's left out with no message, and playing it again saves over them.
- The shelf works out every par as it opens, which takes about a second and a half for 200 floors.
- A replaced floor's route and trip stay in storage until that floor is brought back and removed. With 200 cards an update takes about 80 ms, and about 300 ms if 1,000 replaced floors also have routes.
- A card's name that's too wide for the "Update and play" button, the Workshop's caption or the replay's monitor ends in "…".
- A name has at most 24 characters and 500 Unicode code points.
- Forced high-contrast colors aren't supported. With them, the Workshop's plan has no squares, and neither the keyboard's square nor the chosen brush is marked.
- The letter keys go by the letter, and not by its place. So on other keyboard layouts WASD may be scattered, and on one such as Russian, letter keys do nothing. The arrows and the buttons work on any.
- On a phone that's on its side, the store leaves out its legend and the story. Both are in the help.

## What's proved

These hold on any floor that can be played. They share two gaps:

- **They're about the rules, and not the page.** That the page hands a rule the right floor, trip or draft, and draws its answer, is only tested. So is that the search for a route comes to an end.
- **Saving is proved one step at a time, and not from end to end.** Putting those steps together with what the browser has stored is only tested. So it's tested, and not proved, that a save, a reload or an update never loses a best route, a trip or a card.

The claims are in site/src/rules and replay/tape.stet, apart from those on storage and removing, which are in app.stet and the two saved_ files.

- **Controls.** On every tick the twins get mirrored controls, and the store treats them alike. They always face mirrored ways, and nothing follows a meeting or a purchase.
- **Motion.** In a symmetrical store they stay mirror images. In any store, their steps are mirrored unless they're being carried differently or just one is blocked. A walkway carries a twin its own way, and polish the way that they came, until something is in the way. Nothing else carries, and only walls, counters and displays block. Nobody is ever inside a counter or a display. A move runs until both have stopped, the trip ends, or the 416 ticks are up.
- **Sight.** Unless they've bumped, a twin spots the other exactly when that one is within view and the line is clear. A line is clear exactly when it has no point in a display or the coats.
- **Meetings.** The twins bump exactly when they come to one point during a tick. No meeting goes unnoticed, even at the entrance.
- **Purchases.** One happens exactly when both stand on gifts of one kind and haven't met. They never buy the same single item.
- **Near misses.** A trip's near misses cover every tick on which just one thing saved them, and no other. They're in order, and don't overlap. An unbroken stretch behind something tall is exactly one. Each is rightly named at its nearest tick, and the square that's chosen for its outline is on the line, and of the kind named. The replay never runs past a tick that it's told to hold at.
- **Hints.** A hint's move begins a shortest route, and its count is right. "There's no way to the presents from here" is true, and the number of moves to undo is the fewest that opens a way.
- **Undo** takes back exactly one move, and leaves the trip as it was before that move. With no moves, it brings back the very trip that the floor's last Restart threw away, once. That trip waits through moves, their undoing and a Restart with no moves, and a purchase forgets it.
- **Stars** follow from moves and par as described above.
- **Best routes on the twelve.** Adding one purchase makes it its floor's best unless a shorter one is known, and changes no other floor's. Where two saved copies differ, each floor gets the shorter route. A saved route gives back the very trip that was played.
- **Unfinished trips.** A trip's saved text gives back that very trip on its own floor, and nothing on another. A trip with no moves, or one that ended in a purchase, has no such text. Even a damaged text gives either the whole trip that it spells out, or no moves.
- **Brushes.** Painting a square changes just that square and, with Mirror, its mirror image, as described above. The entrance is always carpet.
- **The verdict** is the first of the six that applies. A made floor that's played can be won in par and no fewer moves, and no move on it is cut short by the 416 ticks. Its wish list, and which squares are marked, are only tested.
- **Links.** The text after the `#` reads back as the very squares, entrance and name that were put in it.
- **The shelf.** A card's saved text gives back its floor, name, place and best route, and never another floor's. Adding one change to a floor keeps the shorter route and the later name. Neither that nor removing a floor changes any other. The shelf lists just the floors that have cards, with the card that was added last at the top.
- **Updates.** An update touches no other card or third floor, leaves as many cards as there were, and changes no floor's best route. Unless it's refused, it gives the card the very floor that it's handed, keeps its place, and leaves the old floor with no card. If it's dated after every earlier change, which is only tested, the card gets the name too, and it's refused only if the card has gone or a card already has that floor. Applying a tab's waiting changes to what's stored is only tested.
- **Nothing is saved in another's place.** A route or a trip always belongs to the floor that it was played on. No two floors share a key for their trips, not even one of the twelve and its copy. Trips are written only under `trip/` in the browser's storage, and the shelf only under `shelf/`.
- **Removing.** Remove only acts after a question was answered yes.

## What's only tested

- That each floor can be won, and that the par written beside it is the fewest moves. All twelve are compared with the proved search, and with the separate search in rules/model.tests. That file is a plain second version of the game, which is also compared with the rules on random floors.
- That a route saved on each of the twelve floors by an earlier version still earns its stars.
- That the search comes to an end, and that every slide and ride on the twelve floors ends by itself.
- That a plan's characters become the right squares, and that up, down, left and right point the right ways.
- The page: that each key, button and swipe calls the right rule, that a pinch doesn't steer, that a held key neither takes back a Restart nor changes the trip that's brought back, that the tape is told to hold at each near miss, the captions, that no near miss's number is covered at the end of its tape, and the main figures and drawings of the store, the replay and the birthday. Following the hints finishes all twelve floors in par.
- That the page's trip and its tape are of the floor that it names, and that the picture is never ahead of the trip. The page's tests check those after every event.
- That an unfinished trip changes only by a move, Undo or Restart in its own store, wherever else the player goes.
- That the page saves a trip just when it changes, reads the trips only as it opens, and opens on the right floor. Two tabs that play and reload at random are compared with a plain model.
- That the browser keeps the routes, through a reload, in two tabs, and after storage has been full, which includes joining a tab's unsaved purchases to the saved ones. Each purchase saves them all twice, and one copy is of the kind that outlasts a crash, so after that, losing or damaging just one costs nothing. No test kills a browser, which was only tried by hand. The compiler checks that only saving a purchase, a trip, a made floor or the draft, forgetting a trip, and the sound button write to its storage.
- That a made floor's wish list is right, that the verdict and its marked squares are the plain model's on random floors, and that a ride which ends by itself takes no more than 416 ticks. The slowest verdict that was found took 70 ms, timed by hand.
- That a link which is cut short or has a character changed is refused, which rests on a checksum, and that the first version's links still open.
- That a name which is too long is cut between whole characters, that a link with one is refused, and that a huge paste doesn't freeze the page.
- The Workshop: strokes by mouse, finger and keys, Undo, names, and the draft through a reload and in two tabs.
- That the browser keeps made floors through a reload, in two tabs, after damage to either copy and when storage is full; that the newer of two equal routes is kept; that removing one forgets its route and trip; and when a link is opened and leaves the address.
- Which card the draft has, when "Update and play" is offered, and that an update holds through a reload, in two tabs and when storage is full; that the old floor's route and trip come back with it, and its link still opens it. Two tabs that play, update and remove at random are compared with a plain model.
- That an update is saved whole or not at all, in Chromium's real storage with more and more room, and what becomes of a waiting update when its own tab or another changes the card.
- That the Workshop and shelf fit 390 by 800, even when the draft's card has a long name, and the store 844 by 390. With a touch screen, the Workshop's last buttons end 6 pixels lower than that.
- That a floor or a replay opens in sight, by each way of opening one on three phones, and that both pictures fit 44 sizes. The phones are emulated.
- Which notes are chosen. No test hears them.

## The code

In site/src, rules/ has the game and its floor plans, with no vars or views, and rules/proofs/ has the search's lemmas. scene/ draws the store, replay/ the overhead view, and workshop/ has the draft and its screen. game.stet and progress.stet hold the state, saved_trips.stet keeps the unfinished trips, saved_floors.stet keeps the shelf, links.stet copies and opens links, and app.stet joins the screens.

The page uses Stet's look, icons, dialog, menus, toasts, tooltips, shortcuts and extra/undo. Steering has its own key handler, since it has to tell a held key from a fresh press. The floor buttons aren't widgets/tabs, whose arrow keys would take over from steering. The near misses are a short list of buttons in a fixed order, so they don't use extra/data_table. Nor does the shelf, whose cards have pictures and one order, or the Workshop's plan, which is painted and has no rows of data for that part's grid. The shelf isn't in `storage.records`, which loads too late to choose the opening floor.
