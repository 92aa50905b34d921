// The store's twelve floors, from the bottom up. Floor.parse says how to read their plans.
import ./floor { Floor, Gift }

pub const top_floor = 12

pub type FloorNumber = Int where 1 <= it <= top_floor

// `par` is the length of the shortest route, and `hue` is the color of the walls and counters.
pub data Department { name: Text, hue: Int, gifts: List<Gift>, par: Int, tip: Text, plan: Text }

pub fn Department.floor(self) -> Floor {
  Floor.parse(@plan, @gifts) else panic("a department's plan is faulty")
}

pub fn department(number: FloorNumber) -> Department { directory[number - 1] }
pub fn floor_plan(number: FloorNumber) -> Floor { floors[number - 1] }

// The plans are read as the page is built, so a faulty one never gets as far as a player.
const floors: List<Floor> = directory.map(shop => shop.floor())

const directory: List<Department> = [
  Department {
    name: "Perfumery",
    hue: 330,
    gifts: [:perfume],
    par: 9,
    tip: "You steer Ava, in red, with the arrow keys or a swipe, and Otto mirrors her. Get both to a perfume unseen. The tinted squares show where they're looking.",
    plan: """
      ##.........##
      ....1.#.1....
      .==...#...==.
      ......#......
      ...==...==...
      .#.........#.
      .#.........#.
      ...A.........
      """,
  },
  Department {
    name: "Knitwear",
    hue: 20,
    gifts: [:scarf],
    par: 9,
    tip: "These scarves aren't opposite each other. Walk Ava into a counter, and she'll stay put while Otto carries on.",
    plan: """
      ##....#....##
      ......#...1..
      ......#......
      ..1...#......
      ......#......
      .===..#...==.
      ......#......
      ...A..#......
      """,
  },
  Department {
    name: "Books",
    hue: 150,
    gifts: [:book],
    par: 11,
    tip: "The twins can see over a low counter, but not past a tall display. Keep one between them when they turn inward.",
    plan: """
      ......#......
      ...===.===...
      .............
      .....##.#....
      .#...1#....#.
      .#......1..#.
      ........=....
      ...A=...=....
      """,
  },
  Department {
    name: "Sports",
    hue: 300,
    gifts: [:skate],
    par: 11,
    tip: "This floor has just been polished. Whoever steps on the shine slides until it ends, or until something is in the way.",
    plan: """
      ....#.###....
      =...#1###...=
      =.===....==.=
      ..~~~...1~~..
      ..~~~....~~..
      .....###.....
      .............
      ...A.........
      """,
  },
  Department {
    name: "Travel",
    hue: 40,
    gifts: [:umbrella],
    par: 13,
    tip: "A moving walkway carries a twin to its end, like it or not. The two at the back don't quite line up.",
    plan: """
      ....1..1.....
      ....^........
      ....^...^....
      ..#.^...^.#..
      .==..#.#^.==.
      .............
      .<<<.#.#.>>>.
      ..A..#.#.....
      """,
  },
  Department {
    name: "Hats and Coats",
    hue: 275,
    gifts: [:hat],
    par: 16,
    tip: "A twin can push in among the coats. Nobody in there can see or be seen, though the two can still bump.",
    plan: """
      .#..#......#.
      .#.........#.
      ....=...=....
      ....=.##=....
      ....1%..=....
      .......1.....
      ...%..=..%...
      ...A..=......
      """,
  },
  Department {
    name: "Toys",
    hue: 5,
    gifts: [:robot, :kite],
    par: 17,
    tip: "Two robots will do, and so will two kites, but one of each won't. The twins can change sides, too.",
    plan: """
      ..1..........
      .....#=#...1.
      =.....=..2..=
      =#...2.....#=
      ..===...===..
      ..#.#...#.#..
      .............
      ...A.#..#....
      """,
  },
  Department {
    name: "China",
    hue: 230,
    gifts: [:teapot],
    par: 18,
    tip: "Somebody has polished the floor of the china department. A counter makes a good brake.",
    plan: """
      ....##.##....
      .#.~~~.~~~.#.
      ...~=~.~=~.1.
      .1.~=~.~=~...
      ===.=.....===
      .###~...##~#.
      ..~~~...~~~..
      ..A..........
      """,
  },
  Department {
    name: "Garden",
    hue: 110,
    gifts: [:cactus, :tulip],
    par: 20,
    tip: "A walkway doesn't turn its rider, who goes on looking the same way. One of these is running backward.",
    plan: """
      ..#......2#..
      .=#.#...#.#=.
      .=#.2.....#=.
      ..#.v...v.#..
      ..#1v.#.v.#..
      ..#.v..1v.#..
      .>>>>...>>>>.
      >>>>A....<<<<
      """,
  },
  Department {
    name: "Clocks",
    hue: 30,
    gifts: [:clock],
    par: 22,
    tip: "There's one gap in the counters, and both twins have to get through it. Timing is everything.",
    plan: """
      ....1........
      ........1....
      ....%..%.....
      .#....%....#.
      =====...=====
      ..~~##.##~~..
      #.~~~...~~~..
      ...A........#
      """,
  },
  Department {
    name: "Music",
    hue: 250,
    gifts: [:record, :drum],
    par: 24,
    tip: "The stage in the middle is slippery, and has nothing to hide behind. One performer at a time, please.",
    plan: """
      ..##1~~1.##..
      >>>..~~~..<<<
      .....~~~..2..
      ..=2.~~~..=..
      ##=...~~..=##
      ..==##.##==#.
      .#>>>>.<<<<..
      ...A.........
      """,
  },
  Department {
    name: "Patisserie",
    hue: 345,
    gifts: [:cake],
    par: 28,
    tip: "It's nearly closing time, and no birthday is complete without two cakes. You'll need all that you've learned.",
    plan: """
      ##~~....~~~##
      .~~###.###~~.
      .<<<.....>>>^
      ^~~~.1...~~~^
      ^~~~.....~~~^
      ^~=~.%.1.~=~^
      .#=.#...#.=#.
      .A..#...#....
      """,
  },
]
