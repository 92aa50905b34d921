# Reviews

## 2027-01-09, at 8896403

I found three small bugs, and none in the game's rules. None loses a route or a trip. A square is (column, row), and "the tea floor" is TICKET.md's.

### What I tried

All of it was on the built site, in Chromium.

- 56 random floors, opened by link and compared with a separate model of the rules. Refusals, pars, hints after a reload, stars and near misses all agreed.
- Updates: one after another, by a double click, onto another card's floor, and just before a reload, a closed tab, a restart and a killed browser. Also with a second tab that was open, frozen or brought back by Back.
- Storage that was blocked, damaged, or really filled to its quota with 0 to 1,500 characters to spare.
- Cut and altered links, names in emoji, Hebrew and markup, typing through an input method, and Z in a field, a menu and a dialog.
- A phone with a touch screen, a shelf of over 40 cards, and a hint 300 moves into a dead end, which took 2 seconds.

### Bugs, worst first

**1. An update that can't be saved makes the draft forget its card.**

- Input: play the tea floor as "Tea", and paint teapots at (4, 6) and (10, 6). Fill the site's storage by running the line below in the console. Press "Update and play", see the warning, and reload. Open the Workshop.

      let i = 0; for (let n = 1 << 20; n; n >>= 1) try { for (;;) localStorage.setItem("z" + i++, "x".repeat(n)) } catch {}

- Right answer: "Update and play" is offered, with the name "Tea". The ticket says that the draft's card outlasts a reload, and README.md that an update which can't be saved stays in its tab. The test "an update that can't be saved stays in its tab, and the saved card stays as it was" expects just this, and passes with its simulated full storage.
- What it did: the shelf still has "Tea" with par 4, and the draft has par 2, but Update isn't offered, even once there's room again. A second tab loses the offer at once. "Play" then makes a second "Tea", and "Start from" the card replaces the changes.
- With 600 characters to spare, the same steps bring the same warning, and after the reload the shelf has two cards: "Tea" with par 4, and "Tea" with par 2. It should have one.

**2. On a touch screen at 390 by 800, the Workshop's last row of buttons is cut off.**

- Input: emulate a phone of that size, with touch. Play the tea floor, and paint a robot at (1, 1).
- Right answer: all of "Play", "Update and play" and "Copy link" is in sight. The ticket asks for comfort at that size, and README.md says that the Workshop fits it. The tests of that have no touch screen.
- What it did: the buttons end at 806 pixels and the card's name at 801, so the name sits on the screen's very edge. They can still be pressed, and the page scrolls.

**3. A caption says "A umbrella".**

- Input: start from a blank, with Mirror off. Paint an umbrella at (4, 7), and teapots at (10, 7), (4, 6) and (10, 6). Play, and go up.
- Right answer: "An umbrella and a teapot?"
- What it did: "A umbrella and a teapot? These two would never choose different things."

### For the owner to decide

I saw each of these. README.md allows the first five.

- **An update can take a second card off the shelf without asking.** Play "Tea", paint a robot, and Play that as "Toys". Undo the robot, and Update. One card is left, named "Toys", and the next update paints over the original that "Play" had kept. The button named only "Toys".
- **Remove doesn't forget a card's earlier floors.** Win "Tea", update it, and remove the card, whose question says that its stars will be forgotten. Build the tea floor again, and it has three stars. Until then, nothing on the page can show or clear that route.
- **A link renames your own card, without asking.** Copy the link of "Tea", and rename the floor "Final" by playing it under that name. Opening the link makes it "Tea" again.
- **A crash can half undo an update.** With the browser killed a second after one, the shelf had both the old card and the new, and the draft was back at the old floor.
- **If both saved copies are damaged, the stars and cards vanish with no message.**
- **A prank link can freeze the page.** One letter with 100,000 accents counts as one character of a name. Its link took 29 seconds to open, and put the floor on the shelf, which then took 15 seconds to open. With 20,000 accents it was about a second.
- **At 390 by 800, "Link copied." covers "Update and play"** and most of "Play" for five seconds, unless it's closed.

### What's called proved

In a scratch copy I made four slips at once, and `stet prove` still proved all 187 claims:

- `Bag.keeping` forgot every earlier route at each purchase.
- `Listings.joined` threw away a floor's stored route at each change to that floor.
- `save_each` deleted a replaced floor even if it had a best route.
- `wish_list` always asked for a drum.

The claim in `Listings.update` that no floor loses its best route only applies if the card is already among those listings. The page calls it on a tab's unsaved changes, which are nearly always empty. So README.md should call these things tested, and the next commit has it do so.

## 2027-01-09, second review, at cfa9dd0

I looked where the first review didn't: at the replay, the birthday, the drawing and the keys. I found three bugs, all in what's shown. None loses anything or breaks a rule of the game. The code hasn't changed, so the three bugs above are still open. I didn't check what's called proved.

### What I tried

All of it was on the built site, in Chromium. The phones were emulated, with touch.

- All twelve floors, by following the hints. Each was won in par.
- The store, replay, birthday and help at sizes from 320 by 568 to 768 by 1024, upright and on their sides. Also long names, and high-contrast colors.
- About 2,200 random clicks, double clicks, keys and pasted links, with no error. At 76 points the store, shelf, birthday or draft was compared with a fresh tab's, and showed the same.
- A browser that was killed after a purchase on a made floor, and then reopened by that floor's link. The stars came back each time. A removed card stayed away after an instant reload, closed tab or quit.
- One link pasted over another, Back and Forward, and names with a byte order mark, a NUL, a line break or 24 flags.
- A trip of 3,200 moves, which reloaded in under a second, and a tape with 601 near misses.
- Keys after a button had been disabled, with Caps Lock, and on the slider and the brushes. Double taps on "Play" and "Remove".

### Bugs, worst first

**1. On a small phone that's on its side, the replay plays out of sight.**

- Input: at 667 by 375, with nothing saved, buy on floor 1 by tapping UULUURUUR on the pad. Don't scroll.
- Right answer: the replay is in sight as it plays. SPEC.md has it reveal all the near misses, and the store fits this screen.
- What it did: the page scrolled itself down to "Next floor", leaving just the bottom 40 of the picture's 387 pixels. The tape ran to its end up there, with neither twin nor the near miss in sight. It's the same at 740 by 360.
- At 844 by 390, the page scrolls most of the top row away. On floor 5, RRUUURDRDLUUU ends there, so the twins are cut off as they buy.

**2. On an upright phone, a tape or floor that's chosen low on the birthday opens scrolled past its picture.**

- Input: at 390 by 800, buy on floor 12 by LUURURRDDLURURRDDDRDDRURDLLL. Open the birthday, scroll to the bottom, and tap "Patisserie".
- Right answer: the tape is in sight as it starts to play.
- What it did: just the bottom third of the picture was on the screen, and the tape held at its first near miss above that. At 390 by 664, none of the picture was on the screen.
- Floor 11's "Go shopping", beside that tape, opens with just the bottom 33 of the store's 239 pixels in sight, or none at 390 by 664.

**3. A hint's arrow loses its head at the edge of the store.**

- Input: on floor 12, play LUURURRDD, which is what the hints say, and press H.
- Right answer: an arrow that points left, as the caption says.
- What it did: it drew just a stub of the arrow's tail, and cut off the rest. The caption is right. That's the only such hint on the twelve hinted routes.

### For the owner to decide

I saw each of these.

- **"They never came close" can be untrue.** From a blank, paint displays all down column 7 and teapots at (6, 5) and (8, 5), and move the entrance to (6, 8). UUU keeps the twins two squares apart all the way, and the replay says that they never came close. It's right that there's no near miss, since two things saved them.
- **With high-contrast colors forced, the Workshop's plan has no squares.** It's a white sheet, and neither the keyboard's square nor the chosen brush is marked.
- **With a Russian keyboard layout, the W and Z keys do nothing.** The arrows and the buttons don't depend on the layout.
