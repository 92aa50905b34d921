// The walls round a department, which have no part in the rules.
import unicode
import ./layout { floor_depth, floor_width }

pub view Room(name: Str, hue: Int) {
  <rect x="-12" y="-84" width={floor_width + 24} height={floor_depth + 98} rx="12" fill="#0b2226"/>
  <rect y="-72" width={floor_width} height="72" fill="hsl({hue} 34% 36%)"/>
  <path d="M0 -46H{floor_width}" stroke="#fff1" stroke-width="52" stroke-dasharray="8"/>
  <rect y="-20" width={floor_width} height="20" fill="hsl({hue} 32% 24%)"/>
  <path d="M0 -20H{floor_width}M0 -71H{floor_width}" stroke="#dfb862" stroke-width="2"/>
  for x in [64, 208, 624, 768] {
    <g transform="translate({x} -26)" stroke="#dfb862" stroke-width="2">
      <path d="M-34 0a34 34 0 0 1 68 0z" fill="#cdeaf0"/>
      <path d="M0 0L-24 -24M0 0V-34M0 0L24 -24"/>
      <path d="M-11 0a11 11 0 0 1 22 0z" fill="#ffe9a8"/>
    </g>
  }
  for x in [136, 276, 556, 696] {
    <g transform="translate({x} -46)">
      <circle r="16" fill="#ffe9a833"/>
      <path d="M0 -25V0" stroke="#dfb862" stroke-width="2"/>
      <circle r="7" fill="#fff3c9"/>
    </g>
  }
  <g transform="translate({floor_width / 2} -46)">
    <path
      d="M-108 -17H108l9 17l-9 17H-108l-9 -17z"
      fill="#0f2e33"
      stroke="#dfb862"
      stroke-width="2"
    />
    // A made floor's name may have to be squeezed onto the sign.
    <text
      y="6"
      class="shop-sign"
      textLength={if unicode.display_width(name) > 14 { 208 }}
      lengthAdjust="spacingAndGlyphs"
    >
      {name}
    </text>
  </g>
}
