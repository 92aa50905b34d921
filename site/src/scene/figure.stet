// A twin, drawn standing on the origin.
import ../rules/grid { Direction }
import ../rules/motion { Who }

pub type Mood = calm | startled | delighted

// `stride` swings the legs, from -1 to 1.
pub view Figure(who: Who, facing: Direction, mood: Mood = :calm, stride: F64 = 0.0) {
  is_sideways = facing.dx != 0

  <g class="figure {who.name}" transform="scale({if facing == :left { -1 } else { 1 }} 1)">
    for side in [-1, 1] {
      swing = F64(side) * stride
      (x, y) = if is_sideways { (swing * 7.0, 0.0) } else { (0.0, swing * 3.0) }
      <path
        class="leg"
        transform="translate({x} {y})"
        d="M{side * 5 - 3} -12h6v10q0 2 -3 2t-3 -2z"
      />
    }
    if not is_sideways {
      <path class="coat" d={arms(mood)}/>
    }
    <path class="coat" d="M-8 -32h16q5 8 6 22q-14 5 -28 0q1 -14 6 -22z"/>
    if is_sideways {
      <path class="coat" transform="rotate({stride * 35.0} 0 -27)" d="M-3 -28h6v12q-3 4 -6 0z"/>
    }
    <rect class="collar" x="-10" y="-33" width="20" height="6" rx="3"/>
    <g transform="translate(0 -43)"><Head who={who} facing={facing} mood={mood}/></g>
  </g>
}

table arms(mood: Mood) -> Str {
  :calm => "M-9 -30l-9 14q2 4 6 2l6 -10zM9 -30l9 14q-2 4 -6 2l-6 -10z"
  else  => "M-8 -23l-15 -13q1 -5 5 -4l12 9zM8 -23l15 -13q-1 -5 -5 -4l-12 9z"
}

view Head(who: Who, facing: Direction, mood: Mood) {
  if who == :otto {
    <path class="hair" d="M-5 -11l-1 -8l6 4l5 -5l1 9z"/>
  } else {
    <circle class="hair" cx="-13" cy="-9" r="6"/>
    if facing.dx == 0 { <circle class="hair" cx="13" cy="-9" r="6"/> }
  }
  <circle class="skin" r="13"/>
  match facing {
    :up => <path class="hair" d="M-12 7a14 14 0 1 1 24 0q-12 6 -24 0z"/>
    :down => {
      <path class="hair" d="M-14 1a14 14.5 0 1 1 28 0q-7 -2 -10 -8q-7 7 -18 8z"/>
      <Eye x={-5} mood={mood}/>
      <Eye x={5} mood={mood}/>
      <path class="mouth" d={mouth(mood)}/>
    }
    else => {
      <path class="hair" d="M-8 11a14 14 0 1 1 21 -16q-7 2 -13 -1q0 12 -8 17z"/>
      <Eye x={7} mood={mood}/>
      <path class="mouth" transform="translate(5 0)" d={mouth(mood)}/>
    }
  }
}

view Eye(x: Int, mood: Mood) {
  if mood == :startled { <circle cx={x} cy="1" r="4" fill="#fff" stroke-width="1"/> }
  <circle cx={x} cy="1.5" r="1.1" fill="#3a2a35"/>
}

table mouth(mood: Mood) -> Str {
  :calm      => "M-2 7.5q2 1 4 0"
  :startled  => "M-2 8.5a2 2 0 0 0 4 0a2 2 0 0 0 -4 0"
  :delighted => "M-4 6q4 8 8 0z"
}
