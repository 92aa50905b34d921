// What the Workshop calls each tile and brush, and how it draws them.
import ../rules/design { Brush }
import ../rules/floor { Tile }
import ../rules/motion { Who }
import ../rules/verdict { made_hue }
import ../scene/fixtures { Coats, Counter, Display }
import ../scene/gifts { GiftPicture }
import ../scene/ground { Polish, Walkway }

pub fn label_of(brush: Brush) -> Text {
  match brush {
    :entrance => "Ava's entrance"
    :tile(:carpet) => "carpet"
    :tile(:counter) => "counter"
    :tile(:display) => "display"
    :tile(:coats) => "coats"
    :tile(:polish) => "polish"
    :tile(:walkway(direction)) => "{direction.name} walkway"
    :tile(:gift(gift)) => gift.name
  }
}

// The store's own drawings, each squeezed into a square so that none hides another.
pub view TilePicture(tile: Tile, entering: Who? = none) {
  <svg viewBox="0 0 64 64" aria-hidden="true">
    match tile {
      :carpet => {}
      :counter => <g transform="translate(0 5)"><Counter hue={made_hue} variety={0}/></g>
      :display => <g transform="scale(1 0.85) translate(0 18)">
        <Display hue={made_hue} variety={0}/>
      </g>
      :coats => <g transform="scale(1 0.85) translate(0 18)"><Coats/></g>
      :polish => <g transform="scale(1 1.143)"><Polish/></g>
      :walkway(direction) => <g transform="scale(1 1.143)"><Walkway direction={direction}/></g>
      :gift(gift) => <g transform="translate(32 32) scale(1.35)"><GiftPicture gift={gift}/></g>
    }
    if entering is some(who) {
      // Otto can come in on something, which his badge mustn't cover.
      <g class="twin {who.name}" class.aside={tile != :carpet}>
        <circle cx="32" cy="32" r="24"/>
        <text x="32" y="43">{who.label.first_bytes(1)}</text>
      </g>
    }
  </svg>
}
