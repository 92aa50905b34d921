# Reviews

## 2027-01-09, at 8896403

I found three small bugs, and none in the game's rules. None loses a route or a trip. A square is (column, row), and "the tea floor" is TICKET.md's.

### What I tried

All of it was on the built site, in Chromium.

- 56 random floors, opened by link and compared with a separate model of the rules. Refusals, pars, hints after a reload, stars and near misses all agreed.
- Updates: one after another, by a double click, onto another card's floor, and just before a reload, a closed tab, a restart and a killed browser. Also with a second tab that was open, frozen or brought back by Back.
- Storage that was blocked, damaged, or really filled to its quota with 0 to 1,500 characters to spare.
- Cut and altered links, names in emoji, Hebrew and markup, typing through an input method, and Z in a field, a menu and a dialog.
- A phone with a touch screen, a shelf of over 40 cards, and a hint 300 moves into a dead end, which took 2 seconds.

### Bugs, worst first

**1. An update that can't be saved makes the draft forget its card.**

- Input: play the tea floor as "Tea", and paint teapots at (4, 6) and (10, 6). Fill the site's storage by running the line below in the console. Press "Update and play", see the warning, and reload. Open the Workshop.

      let i = 0; for (let n = 1 << 20; n; n >>= 1) try { for (;;) localStorage.setItem("z" + i++, "x".repeat(n)) } catch {}

- Right answer: "Update and play" is offered, with the name "Tea". The ticket says that the draft's card outlasts a reload, and README.md that an update which can't be saved stays in its tab. The test "an update that can't be saved stays in its tab, and the saved card stays as it was" expects just this, and passes with its simulated full storage.
- What it did: the shelf still has "Tea" with par 4, and the draft has par 2, but Update isn't offered, even once there's room again. A second tab loses the offer at once. "Play" then makes a second "Tea", and "Start from" the card replaces the changes.
- With 600 characters to spare, the same steps bring the same warning, and after the reload the shelf has two cards: "Tea" with par 4, and "Tea" with par 2. It should have one.

**2. On a touch screen at 390 by 800, the Workshop's last row of buttons is cut off.**

- Input: emulate a phone of that size, with touch. Play the tea floor, and paint a robot at (1, 1).
- Right answer: all of "Play", "Update and play" and "Copy link" is in sight. The ticket asks for comfort at that size, and README.md says that the Workshop fits it. The tests of that have no touch screen.
- What it did: the buttons end at 806 pixels and the card's name at 801, so the name sits on the screen's very edge. They can still be pressed, and the page scrolls.

**3. A caption says "A umbrella".**

- Input: start from a blank, with Mirror off. Paint an umbrella at (4, 7), and teapots at (10, 7), (4, 6) and (10, 6). Play, and go up.
- Right answer: "An umbrella and a teapot?"
- What it did: "A umbrella and a teapot? These two would never choose different things."

### For the owner to decide

I saw each of these. README.md allows the first five.

- **An update can take a second card off the shelf without asking.** Play "Tea", paint a robot, and Play that as "Toys". Undo the robot, and Update. One card is left, named "Toys", and the next update paints over the original that "Play" had kept. The button named only "Toys".
- **Remove doesn't forget a card's earlier floors.** Win "Tea", update it, and remove the card, whose question says that its stars will be forgotten. Build the tea floor again, and it has three stars. Until then, nothing on the page can show or clear that route.
- **A link renames your own card, without asking.** Copy the link of "Tea", and rename the floor "Final" by playing it under that name. Opening the link makes it "Tea" again.
- **A crash can half undo an update.** With the browser killed a second after one, the shelf had both the old card and the new, and the draft was back at the old floor.
- **If both saved copies are damaged, the stars and cards vanish with no message.**
- **A prank link can freeze the page.** One letter with 100,000 accents counts as one character of a name. Its link took 29 seconds to open, and put the floor on the shelf, which then took 15 seconds to open. With 20,000 accents it was about a second.
- **At 390 by 800, "Link copied." covers "Update and play"** and most of "Play" for five seconds, unless it's closed.

### What's called proved

In a scratch copy I made four slips at once, and `stet prove` still proved all 187 claims:

- `Bag.keeping` forgot every earlier route at each purchase.
- `Listings.joined` threw away a floor's stored route at each change to that floor.
- `save_each` deleted a replaced floor even if it had a best route.
- `wish_list` always asked for a drum.

The claim in `Listings.update` that no floor loses its best route only applies if the card is already among those listings. The page calls it on a tab's unsaved changes, which are nearly always empty. So README.md should call these things tested, and the next commit has it do so.
