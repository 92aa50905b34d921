// The furniture. What blocks the view is drawn tall and dark, and what doesn't is low and pale.
import ../rules/floor { Floor }
import ../rules/grid { Cell, Row, columns }
import ./layout { Square }

pub view FixtureRow(floor: Floor, y: Row, hue: Int) {
  for x in 0..columns {
    cell = Cell { x, y }

    // A fixture has the same goods as its mirror image, so that only real differences stand out.
    variety = min(x, cell.mirrored().x) + y * 2
    match floor.tile(cell) {
      :counter => <Square cell={cell} class="counter">
        <Counter hue={hue} variety={variety}/>
      </Square>
      :display => <Square cell={cell} class="display">
        <Display hue={hue} variety={variety}/>
      </Square>
      :coats => <Square cell={cell} class="coats"><Coats/></Square>
      else => continue
    }
  }
}

pub view Counter(hue: Int, variety: Int) {
  <rect y="50" width="64" height="9" fill="#0002"/>
  <rect y="36" width="64" height="18" fill="hsl({hue} 36% 48%)"/>
  <path d="M0 51H64M26 44h12" stroke="#f0d085" stroke-width="2"/>
  <rect y="-4" width="64" height="42" fill="hsl({hue} 48% 72%)"/>
  <rect x="5" y="1" width="54" height="32" rx="3" fill="hsl({hue} 60% 90%)"/>
  match variety % 3 {
    0 => {
      <path d="M22 22a10 10 0 0 1 20 0zM30 9h4v4h-4z" fill="#dba936"/>
      <rect x="19" y="22" width="26" height="4" rx="2" fill="#5d4330"/>
    }
    1 => {
      <rect x="13" y="11" width="17" height="15" rx="2" fill="hsl({hue + 40} 55% 62%)"/>
      <rect x="35" y="15" width="16" height="11" rx="2" fill="hsl({hue + 180} 40% 58%)"/>
      <path d="M21.5 11v15M43 15v11" stroke="#fff" stroke-width="2.5"/>
    }
    else => <path
      d="M16 28L30 6M26 28L36 12"
      stroke="#fff"
      stroke-width="3"
      stroke-linecap="round"
    />
  }
}

pub view Display(hue: Int, variety: Int) {
  <rect y="50" width="64" height="11" fill="#0003"/>
  <rect width="64" height="55" fill="#59382a"/>
  <rect x="5" y="4" width="54" height="45" fill="#2e1c19"/>
  <rect y="-18" width="64" height="19" rx="2" fill="#80543b"/>
  <path d="M0 0H64M5 26H59M5 49H59" stroke="#d3a957" stroke-width="2"/>
  <path d="M32 -14l7 5l-7 5l-7 -5z" fill="#a3744f"/>
  for shelf in 0..2 {
    for place in 0..3 {
      <path
        transform="translate({15 + place * 17} {25 + shelf * 23})"
        d={goods((variety + shelf) % 4)}
        fill="hsl({hue + (variety + place + shelf) % 3 * 45 - 30} 62% 68%)"
      />
    }
  }
}

// The outlines of a bottle, some books, a vase and a pile of boxes.
table goods(variety: Int) -> Str {
  0    => "M-5 0v-9l3 -3v-5h4v5l3 3v9z"
  1    => "M-7 0v-16h4v16zM-2 0v-13h4v13zM3 0v-17h4v17z"
  2    => "M-3 0q-8 -7 0 -12l-2 -4h10l-2 4q8 5 0 12z"
  else => "M-7 0v-7h14v7zM-5 -8v-6h10v6z"
}

pub view Coats() {
  <ellipse cx="32" cy="51" rx="31" ry="6" fill="#0002"/>
  <path d="M3 52V-14H61V52" fill="none" stroke="#b98c33" stroke-width="3" stroke-linejoin="round"/>
  for i, hue in [285, 160, 32] key i {
    <g transform="translate({16 + i * 16} -14)">
      <path d="M0 0v6" stroke="#b98c33" stroke-width="2"/>
      <path
        d="M0 5l10 6l3 30h-3l1 15h-22l1 -15h-3l3 -30z"
        fill="hsl({hue} 36% 38%)"
        stroke="#0004"
      />
      <path d="M-5 8L0 20L5 8M0 20V56M-8 33H8" fill="none" stroke="#fff5" stroke-width="1.5"/>
    </g>
  }
}
