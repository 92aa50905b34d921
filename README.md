# The Same Present Twice

A puzzle game in a web page. Ava and Otto are twins, and each has slipped out to buy the other a birthday present. You steer Ava, and Otto mirrors her. On each of twelve floors, use counters, polish and moving walkways to knock them out of step, and get them onto matching gifts without either seeing the other. The security camera then replays the trip from overhead, and stops at every near miss.

It's written in Stet, and drawn in HTML and SVG. Stet's pages are experimental, and this one has only been tried in Chromium.

    stet run --watch    # serves the page, and prints its address
    stet test           # runs the tests, which need Node 22.15 or later, and Chromium
    stet prove          # proves the claims
    stet release        # writes the site to site/dist

## Playing

Steer with the arrow keys, WASD, the pad or a swipe. Z undoes a move, R restarts the floor, H gives a hint, and X rings the squares that differ from their mirror images. The numbered buttons open any floor, and the cake shows the birthday, with your presents and replays so far.

Par is the fewest moves that a floor can take, and earns three stars. Up to half as many again earns two. Undo and hints are free. The browser keeps your best route on each floor, but not an unfinished trip.

## The rules

- **The controls are mirrored.** On every tick, Otto gets Ava's control with left and right swapped. A move is one tick with a control, and then ticks with none until both twins have stopped sliding or riding. A twin who's blocked still turns.
- **Only the store makes their motion differ.** Walls, counters and displays stop a twin, polish keeps one sliding, and a walkway carries one its own way.
- **They spot each other only along a clear line within view.** A twin sees 45 degrees to each side, for five and a half squares. The line runs between the middles of their squares, and is blocked if it touches a display or the coats, even at a corner or an end. That's checked on every tick, including those of a slide. Twins who land on one square or change places have bumped, which is also a meeting.
- **A purchase needs both at the same kind of gift together,** on a tick when they don't meet.
- **A near miss** is a run of ticks in which just one thing saved them: something tall was in the way, both were looking elsewhere, or they were up to a square out of range.

## What's proved

These are claims in site/src/rules, and hold for any floor plan.

- Each frame of a trip follows from the one before, by one step function that's given mirrored controls. The twins always face mirrored ways, and nothing follows a meeting or a purchase.
- In a symmetrical store they stay mirror images. In any store, their steps are mirrored unless they're being carried differently or just one is blocked. Only polish and walkways carry, and only walls, counters and displays block.
- Unless they've bumped, a twin spots the other exactly when that one is within view and the line is clear. No line that has a point in a display or the coats counts as clear.
- A purchase happens exactly when both stand on gifts of one kind and haven't met. They never buy the same single item.
- Joining ticks into near misses leaves out no tick that was judged near, and adds none. A tick on which one sees the other is never judged near.

## What's only tested

- That a line is blocked by no more squares than it really touches, what counts as a bump, and which ticks are judged near.
- Which way polish and walkways carry a twin, that a move runs until they stop, and undo.
- That each floor can be won, that par is the length of the route that the search finds, and that following the hints finishes all twelve in par.
- Stars and saving, and the page itself: the controls, and the main figures and drawings of the store, the replay and the birthday.
- Which notes are chosen. No test hears them.

## The code

In site/src, rules/ has the game and its floor plans, with no vars or views. scene/ draws the store, and replay/ the overhead view. game.stet and progress.stet hold the state, and app.stet joins the screens.

The page uses Stet's look, icons, dialog, tooltips and shortcuts. Steering has its own key handler, since it has to tell a held key from a fresh press. The floor buttons aren't widgets/tabs, whose arrow keys would take over from steering. The near misses are a short list of buttons in a fixed order, so they don't use extra/data_table.
