// The whole game again, written plainly from README.md. It reads a plan's characters, and must call
// none of the real rules, or a slip there would be in both.

pub data Walker { x: Int, y: Int, looks: (Int, Int) = (0, -1), carried: (Int, Int)? = none }

// `ending` is empty while they're still shopping.
pub data Scene { ava: Walker, otto: Walker, ending: Text = "" }

pub type Model { lines: List<Text> }

pub const arrows: List<(Int, Int)> = [(0, -1), (-1, 0), (0, 1), (1, 0)]

pub fn Model.new(plan: Str) -> Model { Model { lines: plan.lines().map(line => Text(line)) } }

pub fn Model.start(self) -> Scene {
  y = @lines.find_where(line => line.has('A')) else panic("there's no entrance")
  x = @lines[y].bytes.find('A') else panic("there's no entrance")
  Scene { ava: Walker { x, y }, otto: Walker { x: 12 - x, y } }
}

// The walls are counters, as far as walking goes.
fn Model.symbol(self, x: Int, y: Int) -> u8 {
  if 0 <= x <= 12 and 0 <= y <= 7 { @lines[y][x] } else { '=' }
}

fn Model.can_go(self, walker: Walker, way: (Int, Int)) -> Bool {
  @symbol(walker.x + way.0, walker.y + way.1) is not '=' | '#'
}

fn Model.walk(self, before: Walker, told: (Int, Int)?) -> Walker {
  var walker = Walker { x: before.x, y: before.y, looks: told else before.looks }
  way = before.carried else told else return walker
  if not @can_go(walker, way) { return walker }
  walker.x += way.0
  walker.y += way.1
  onward = match @symbol(walker.x, walker.y) {
    '~' => way
    '^' => (0, -1)
    '<' => (-1, 0)
    'v' => (0, 1)
    '>' => (1, 0)
    else => return walker
  }

  if @can_go(walker, onward) { walker.carried = onward }
  walker
}

fn distance(a: Walker, b: Walker) -> F64 { F64((a.x - b.x).pow(2) + (a.y - b.y).pow(2)).sqrt() }

// The cosine of 45 degrees is 0.70711, and no other angle on this grid comes near it.
fn looks_toward(a: Walker, b: Walker) -> Bool {
  F64((b.x - a.x) * a.looks.0 + (b.y - a.y) * a.looks.1) >= 0.7071 * distance(a, b)
}

fn Model.is_hidden(self, a: Walker, b: Walker) -> Bool {
  @is_between('#', a, b) or @is_between('%', a, b)
}

// The line touches a square unless all four of its corners are on one side.
fn Model.is_between(self, wanted: u8, a: Walker, b: Walker) -> Bool {
  for y in min(a.y, b.y)..=max(a.y, b.y) {
    for x in min(a.x, b.x)..=max(a.x, b.x) {
      if @symbol(x, y) != wanted { continue }
      sides = [(-1, -1), (-1, 1), (1, -1), (1, 1)].map(
        ((across, down)) => (2 * (x - a.x) + across) * (b.y - a.y)
          - (2 * (y - a.y) + down) * (b.x - a.x)
      )
      if not (sides.all(side => side > 0) or sides.all(side => side < 0)) { return true }
    }
  }

  false
}

fn Model.spots(self, a: Walker, b: Walker) -> Bool {
  looks_toward(a, b) and distance(a, b) <= 5.5 and not @is_hidden(a, b)
}

fn Model.tick(self, before: Scene, told: (Int, Int)?) -> Scene {
  ava = @walk(before.ava, told)
  otto = @walk(before.otto, told.map(((dx, dy)) => (-dx, dy)))
  have_crossed = distance(ava, before.otto) == 0.0 and distance(otto, before.ava) == 0.0
  (hers, his) = (@symbol(ava.x, ava.y), @symbol(otto.x, otto.y))
  ending = match (@spots(ava, otto), @spots(otto, ava)) {
    _ if have_crossed or distance(ava, otto) == 0.0 => "bumped"
    (true, true) => "both spot"
    (true, false) => "ava spots"
    (false, true) => "otto spots"
    _ if hers == his and hers.is_digit() => "bought"
    else => ""
  }

  Scene { ava, otto, ending }
}

// Every tick of one move.
pub fn Model.move(self, before: Scene, told: (Int, Int)) -> List<Scene> {
  var now = @tick(before, told)
  var scenes: List<Scene> = [now]
  while now.ending == ""
      and (now.ava.carried else now.otto.carried) is not none
      and scenes.size <= 416 {
    now = @tick(now, none)
    scenes.push(now)
  }

  scenes
}

// Names the one thing that saved them, if it's a near miss.
fn Model.luck(self, scene: Scene) -> Text? {
  (ava, otto) = (scene.ava, scene.otto)
  var saviors = List<Text>()
  if @is_hidden(ava, otto) { saviors.push("tall") }
  if not looks_toward(ava, otto) and not looks_toward(otto, ava) { saviors.push("looking_away") }
  if distance(ava, otto) > 5.5 { saviors.push("too_far") }
  if scene.ending is "" | "bought" and saviors.size == 1 and distance(ava, otto) <= 6.5 {
    saviors[0]
  } else {
    none
  }
}

// Each near miss's name, and its first, nearest and last ticks.
pub fn Model.near_misses(self, scenes: [Scene]) -> List<(Text, Int, Int, Int)> {
  var stretches = List<List<Int>>()
  for tick, scene in scenes {
    if @luck(scene) is none { continue }
    if tick == 0 or @luck(scenes[tick - 1]) != @luck(scene) { stretches.push([]) }
    stretches[stretches.size - 1].push(tick)
  }

  stretches.map(ticks => {
    nearest = ticks.sorted_by(tick => distance(scenes[tick].ava, scenes[tick].otto))[0]
    (@name_of(scenes[nearest]), ticks[0], nearest, ticks[ticks.size - 1])
  })
}

fn Model.name_of(self, scene: Scene) -> Text {
  luck = @luck(scene) else panic("it's no near miss")
  if luck != "tall" { return luck }
  is_in_coats = [scene.ava, scene.otto].any(twin => @symbol(twin.x, twin.y) == '%')
  if is_in_coats or not @is_between('#', scene.ava, scene.otto) { "coats" } else { "display" }
}

// Tries every move from all that one move can reach, and then from all that two can, and so on.
pub fn Model.fewest_moves(self, from: Scene) -> Int? {
  var reached = Set.of([from]), latest: List<Scene> = [from], moves = 0
  while not latest.is_empty() {
    if latest.any(scene => scene.ending == "bought") { return moves }
    var further = List<Scene>()
    for scene in latest.filter(scene => scene.ending == "") {
      for arrow in arrows {
        end = @move(scene, arrow).last() else panic("a move has no ticks")
        if not reached.has(end) {
          reached.add(end)
          further.push(end)
        }
      }
    }

    latest = further
    moves += 1
  }

  none
}

// The squares from which some ride comes back to the same square, going the same way.
pub fn Model.rings(self) -> List<(Int, Int)> {
  var found = List<(Int, Int)>()
  for y in 0..=7 {
    for x in 0..=12 {
      if arrows.any(way => @comes_round(Walker { x, y, carried: way })) { found.push((x, y)) }
    }
  }

  found
}

fn Model.comes_round(self, start: Walker) -> Bool {
  var walker = start, been = Set<Walker>()
  while walker.carried is not none and not been.has(walker) {
    been.add(walker)
    walker = @walk(walker, none)
  }

  walker == start
}

// The Workshop's verdict, for a plan whose entrance is sound and which has two kinds at most.
pub fn Model.verdict(self) -> Text {
  squares = @lines.join("").bytes
  if squares.count(it => it == '1') < 2 and squares.count(it => it == '2') < 2 { return "no pair" }
  if not @rings().is_empty() { return @rings().map(((x, y)) => "{x},{y}").join(" ") }
  if @fewest_moves(@start()) is some(par) { "par {par}" } else { "can't be won" }
}
