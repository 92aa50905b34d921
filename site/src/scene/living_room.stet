// The morning of the birthday, with each twin's presents on their own side of the room.
import ../rules/floor { Gift }
import ../rules/motion { Who }
import ./figure { Figure }
import ./gifts { GiftPicture }

const gifts_a_shelf = 6

pub view LivingRoom(gifts: [Gift]) {
  <svg
    viewBox="-500 0 1000 210"
    role="img"
    aria-label="The twins, with {gifts.size.with_noun("present", "presents")} each"
  >
    <rect x="-500" width="1000" height="210" fill="#fbeccd"/>
    <path d="M-490 90H500" stroke="#f5dfb4" stroke-width="180" stroke-dasharray="20"/>
    <rect x="-500" y="176" width="1000" height="34" fill="#b07a4f"/>
    <ellipse cy="194" rx="135" ry="12" fill="#2f7a72"/>
    <Half who={:ava} gifts={gifts}/>
    <g transform="scale(-1 1)"><Half who={:otto} gifts={gifts}/></g>
  </svg>
}

view Half(who: Who, gifts: [Gift]) {
  <path d="M-500 4Q-250 44 0 4" fill="none" stroke="#80543b" stroke-width="1.5"/>
  for flag in 0..12 {
    along = (F64(flag) + 0.5) / 12.0
    place = "translate({-500.0 * along} {4.0 + 80.0 * along * (1.0 - along)})"
    <path
      transform="{place} rotate({18.0 * along - 9.0})"
      d="M-13 0h26L0 24z"
      fill="hsl({flag * 67} 70% 62%)"
    />
  }
  <path d="M-470 103h336M-470 162h336" stroke="#80543b" stroke-width="6" stroke-linecap="round"/>
  for i, gift in gifts key i {
    <g
      class="present"
      transform="translate({-165 - i % gifts_a_shelf * 55} {138 - i / gifts_a_shelf * 59}) scale(1.15)"
    >
      <GiftPicture gift={gift}/>
    </g>
  }
  <g transform="translate(-55 195) scale(2.2)">
    <Figure who={who} facing={:down} mood={if gifts.is_empty() { :calm } else { :delighted }}/>
  </g>
}
