// The picture of the store.
import ../rules/departments { Department }
import ../rules/grid { rows }
import ./fixtures { FixtureRow }
import ./ground { Ground }
import ./layout { floor_depth, floor_width }
import ./room { Room }

pub view Scene(shop: Department) {
  live floor = shop.floor()

  <svg
    class="scene"
    viewBox="-12 -84 {floor_width + 24} {floor_depth + 98}"
    role="img"
    aria-label="The {shop.name} floor"
  >
    <Room name={shop.name} hue={shop.hue}/>
    <Ground floor={@floor}/>
    // Rows are drawn from the back, so that nearer things cover further ones.
    for y in 0..rows {
      <FixtureRow floor={@floor} y={y} hue={shop.hue}/>
    }
  </svg>
}
