import random
import test_tabs { BrowserTab, open_tab }
import ./playing {
  caption, go_to_floor, hurry, is_warned, open_muted_tab, play_on, stands_on, stars_on, text_of,
  while_full,
}

with test_tabs

fn moves_on(tab: BrowserTab, number: Int) -> Int? {
  go_to_floor(tab, number)
  text_of(tab, "#moves").to_int()
}

test "after a reload the twins are where they were, and Undo takes back one move at a time" {
  tab = open_muted_tab()
  hurry(tab, "UUL")
  for (x, y) in [(2, 5), (3, 5), (3, 6), (3, 7)] {
    tab.reload()
    expect stands_on(tab, "ava", x, y)
    tab.press("z")
  }
}

test "a meeting still shows after a reload, and can be taken back" {
  tab = open_muted_tab()
  hurry(tab, "R")
  tab.reload()
  expect caption(tab) == "“What are you doing here?” The twins spotted each other."
  tab.click("Take it back")
  expect text_of(tab, "#moves") == "0" and tab.is_disabled("Undo")
}

test "a saved trip that can't be read or played leaves just that floor at its start" {
  tab = open_muted_tab()
  play_on(tab, 3, "UUUR")
  for (text, moves) in [
    (`{"floor_number":1,"route":["up","up"]}`, 2),
    (`{"floor_number":1,"route":["up","u`, 0),
    (`{"floor_number":1,"route":["up","dawn"]}`, 0),
    (`{"floor_number":3,"route":["up","up"]}`, 0),
    // This goes on after a meeting, and the next ends in a purchase.
    (`{"floor_number":1,"route":["right","up"]}`, 0),
    (`{"floor_number":1,"route":["up","up","left","up","up","right","right","up","up"]}`, 0),
  ] {
    tab.store(:local, "trip/1", text)
    tab.reload()
    expect moves_on(tab, 1) == moves and stars_on(tab, 1) == 0 and moves_on(tab, 3) == 4
  }
}

test "when a trip can't be saved, play goes on quietly, and no older trip comes back" {
  (key, moves) = each(("up", 3), ("z", 1), ("r", 0))
  tab = open_muted_tab()
  play_on(tab, 2, "U")
  play_on(tab, 3, "UU")
  while_full(tab, () => {
    tab.press(key)
    expect moves_on(tab, 3) == moves and not is_warned(tab)
    tab.reload()
  })

  expect moves_on(tab, 3) == 0 and moves_on(tab, 2) == 1
}

test "a press that changes no unfinished trip doesn't save over another tab's" {
  (first, second) = (open_muted_tab(), open_tab("/"))
  play_on(first, 1, "R")
  play_on(first, 2, "UUURUUULL")
  for number in 1..=3 { play_on(second, number, "UU") }
  play_on(first, 1, "U")
  go_to_floor(first, 2)
  expect moves_on(first, 3) == 0
  for key in ["z", "r"] { first.press(key) }
  first.reload()
  for number in 1..=3 { expect moves_on(first, number) == 2 }
}

fn floor_and_moves(tab: BrowserTab) -> Text { text_of(tab, ".panel hgroup .eyebrow, #moves") }

test "the page opens on the trip that was changed last, unless that ended in a purchase" {
  tab = open_muted_tab()
  play_on(tab, 3, "UUUR")
  play_on(tab, 12, "LUURURRDDLURURRDDDRD")
  tab.reload()
  expect floor_and_moves(tab) == "Floor 12|20"
  hurry(tab, "DRURDLLL")
  expect stars_on(tab, 12) == 3
  tab.reload()
  expect floor_and_moves(tab) == "Floor 1|0"
  expect stars_on(tab, 12) == 3 and moves_on(tab, 12) == 0 and moves_on(tab, 3) == 4
}

test "an open tab keeps its own trips, and a reload brings the newest from any tab" {
  (first, second) = (open_muted_tab(), open_tab("/"))
  play_on(first, 3, "UUUR")
  play_on(first, 4, "UUR")
  play_on(second, 3, "UU")
  expect moves_on(first, 3) == 4
  first.reload()
  expect floor_and_moves(first) == "Floor 3|2" and moves_on(first, 4) == 3
}

test "damage to the saved trips costs no stars, and the page opens on the first floor with none" {
  tab = open_muted_tab()
  hurry(tab, "UULUURUUR")
  play_on(tab, 3, "UUUR")
  damage = each("][", "3", "13")
  for key in tab.stored_keys(:local) {
    if key is not "bag" | "muted" { tab.store(:local, key, damage) }
  }

  tab.reload()
  expect floor_and_moves(tab) == "Floor 2|0" and stars_on(tab, 1) == 3 and moves_on(tab, 3) == 0
}

// A plain model of a tab, with each floor's routes as letters. `index` is its floor, counted
// from 0.
data Player {
  index: Int = 0,
  routes: List<Text> = ["", "", ""],
  thrown_away: List<Text> = ["", "", ""],
}

type Effect = changed | bought | nothing

// Presses one key, or makes a whole purchase. On these floors, no moves down or left end a trip.
// Only the first two have purchases, so the page never opens beyond the third.
fn Player.act(edit self, edit dice: random.Rng, tab: BrowserTab) -> Effect {
  before = copy @routes[@index]
  match dice.below(12) {
    0 if @index < 2 => {
      tab.press("r")
      hurry(tab, ["UULUURUUR", "UUURUUULL"][@index])
      go_to_floor(tab, @index + 1)
      @routes[@index] = ""
      @thrown_away[@index] = ""
      return :bought
    }
    1..=2 => {
      tab.press("r")
      if before != "" { @thrown_away[@index] = replace(edit @routes[@index], "") }
    }
    3..=6 => {
      tab.press("z")
      @routes[@index] = if before == "" {
        replace(edit @thrown_away[@index], "")
      } else {
        before.first_bytes(before.size - 1)
      }
    }
    else => {
      letter = ["D", "L"][dice.below(2)]
      hurry(tab, letter)
      @routes[@index] += letter
    }
  }

  if @routes[@index] == before { :nothing } else { :changed }
}

test "whatever two tabs do, each keeps its trips, a reload brings the newest, and no stars are lost" {
  set_time_limit(120s)
  var dice = random.new(each(0..4)), players = [Player {}, Player {}]
  var stored: List<Text> = ["", "", ""], last_changed = 0, stars = [0, 0, 0]
  tabs = [open_muted_tab(), open_tab("/")]
  for _ in 0..80 {
    who = dice.below(2)
    tab = tabs[who]
    edit player = players[who]
    match dice.below(7) {
      0 => {
        tab.reload()
        index = if stored[last_changed] != "" {
          last_changed
        } else {
          stars.find(0) else panic("the third has no stars")
        }

        player = Player { index, routes: stored }
        lefts = stored[index].bytes.count(letter => letter == 'L')
        expect stands_on(tab, "ava", max(3 - lefts, 0), 7)
        for i in 0..3 { expect stars_on(tab, i + 1) == stars[i] }
      }
      1 => {
        player.index = dice.below(3)
        go_to_floor(tab, player.index + 1)
      }
      else => {
        effect = player.act(edit dice, tab)
        if effect == :bought { stars[player.index] = 3 }
        if effect != :nothing {
          stored[player.index] = player.routes[player.index]
          last_changed = player.index
        }
      }
    }

    route = player.routes[player.index]
    expect floor_and_moves(tab) == "Floor {player.index + 1}|{route.size}"
    expect tab.is_disabled("Undo") == (route == "" and player.thrown_away[player.index] == "")
  }
}
