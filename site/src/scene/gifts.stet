// The presents. Each is drawn about 40 units across, round the origin.
import ../rules/floor { Gift }

pub view GiftPicture(gift: Gift) {
  <g
    data-gift={gift.name}
    stroke="#3a2a35"
    stroke-width="1.5"
    stroke-linejoin="round"
    stroke-linecap="round"
  >
    for i, (color, outline) in shapes(gift) key i { <path d={outline} fill={color}/> }
  </g>
}

pub view GiftPair(gift: Gift) {
  <svg viewBox="-22 -22 88 44" width="76" aria-hidden="true">
    <GiftPicture gift={gift}/>
    <g transform="translate(44 0) scale(-1 1)"><GiftPicture gift={gift}/></g>
  </svg>
}

// Each shape is a color and an outline, from back to front.
fn shapes(gift: Gift) -> List<(Literal, Literal)> {
  match gift {
    :perfume => [
      ("#f2c14e", "M-3 -6v-5h-3v-7h12v7h-3v5z"),
      ("#f58fb9", "M-8 -6h16l7 8v9l-6 6h-18l-6 -6v-9z"),
      ("#fff", "M0 11q-9 -6 -4 -9q3 -1 4 2q1 -3 4 -2q5 3 -4 9z"),
    ]
    :scarf => [
      ("#3fa580", "M2 -6l4 21l10 -2l-5 -21zM-11 -6v23h11v-23z"),
      ("#fff3d6", "M-11 3h11v4h-11zM-11 11h11v3h-11zM4.5 7l10 -2l1 4l-10 2z"),
      ("#55c39a", "M-15 -16q15 6 30 0v8q-15 9 -30 0z"),
    ]
    :book => [
      ("#fff3d6", "M-13 10h26v8h-23q-3 0 -3 -4z"),
      ("#c8463d", "M-13 14v-28q0 -4 4 -4h23v30h-23q-4 0 -4 2z"),
      ("#f2c14e", "M-5 -11h13v9h-13z"),
    ]
    :teapot => [
      ("#8fb6ee", "M9 -5c15 -5 14 16 0 15v-4c8 0 9 -10 1 -7zM-10 10q-7 -2 -11 -17h5l6 7z"),
      ("#fff", "M-7 15c-12 -8 -6 -24 7 -24s19 16 7 24z"),
      ("#4a7fd4", "M-8 -7q2 -6 6 -6v-4h4v4q4 0 6 6zM0 -1l5 5l-5 5l-5 -5z"),
    ]
    :umbrella => [
      ("#a9703f", "M-1 -20h3v34c0 7 -11 7 -11 0h3c0 3 5 3 5 0z"),
      ("#9b6be0", "M-19 1c1 -23 37 -23 38 0q-6 -5 -12 0h-14q-6 -5 -12 0z"),
      ("#ffe08a", "M-7 1q0 -13 7 -17q7 4 7 17q-7 -5 -14 0z"),
    ]
    :robot => [
      ("#e5564a", "M-2 -14v-6h4v6zM-16 2h32v7h-32zM-8 12h6v7h-6zM2 12h6v7h-6z"),
      ("#b4c6d4", "M-11 -14h22v14h-22zM-9 0h18v14h-18z"),
      ("#ffe08a", "M-7 -10h5v5h-5zM2 -10h5v5h-5zM-4 4h8v6h-8z"),
    ]
    :hat => [
      ("#2f9c95", "M-20 7a20 8 0 0 0 40 0a20 8 0 0 0 -40 0z"),
      ("#4fc2b8", "M-11 5c-2 -25 24 -25 22 0z"),
      ("#d8456b", "M-11 -1q11 5 22 0v6q-11 6 -22 0z"),
    ]
    :cactus => [
      (
        "#5cb868",
        "M-4 7v-5q-10 0 -10 -11q3 -4 5 0q0 6 5 6v-12q4 -8 8 0v8q5 0 5 -6q3 -4 5 0q0 11 -10 11v9z",
      ),
      ("#dd7f4f", "M-10 6h20v4h-20zM-8 10h16l-2 9h-12z"),
    ]
    :clock => [
      (
        "#f2c14e",
        "M-16 -7q-3 -13 11 -10zM16 -7q3 -13 -11 -10zM-8 11l-5 7h5l4 -5zM8 11l5 7h-5l-4 -5z",
      ),
      ("#e5564a", "M-15 1a15 15 0 0 0 30 0a15 15 0 0 0 -30 0z"),
      ("#fff", "M-11 1a11 11 0 0 0 22 0a11 11 0 0 0 -22 0z"),
      ("none", "M0 -7v8l5 3"),
    ]
    :skate => [
      ("#b4c6d4", "M-10 8v6h-6v4h28q7 0 7 -7q-3 4 -9 3v-6h-3v6h-14v-6z"),
      ("#e5564a", "M-13 -17h14q0 14 9 16q7 2 6 10h-29z"),
      ("#fff", "M-15 -18h18v6h-18zM-3 -6l5 -1M0 -1l5 -3"),
    ]
    :record => [
      ("#33303f", "M-18 0a18 18 0 0 0 36 0a18 18 0 0 0 -36 0z"),
      ("#8b86a3", "M0 0L7 -16l7 6zM0 0L-7 16l-7 -6z"),
      ("#ff8d5c", "M-7 0a7 7 0 0 0 14 0a7 7 0 0 0 -14 0zM0 0h0.1"),
    ]
    :cake => [
      ("#b3764a", "M-16 -3h32v18h-32z"),
      ("#ffc2da", "M-17 3v-4q0 -4 4 -4h26q4 0 4 4v4q-6 7 -11 0q-6 7 -12 0q-5 7 -11 0z"),
      ("#fff", "M-20 15h40v3h-40zM-2 -5v-8h4v8z"),
      ("#ffc83d", "M0 -21q6 8 0 8t0 -8z"),
    ]
    :kite => [
      ("none", "M0 12q-2 9 -8 5t-9 1"),
      ("#43b7d9", "M0 -20l14 12l-14 21l-14 -21z"),
      ("#ffd54f", "M0 -20l14 12h-28l14 21z"),
    ]
    :tulip => [
      ("#5cb868", "M-1.5 -2h3v21h-3zM0 19q-13 -2 -13 -16q11 3 13 16q2 -13 13 -16q0 14 -13 16z"),
      ("#f0567f", "M-10 -18l6 5l4 -7l4 7l6 -5c4 24 -24 24 -20 0z"),
    ]
    :drum => [
      ("#e5564a", "M-16 -5v16a16 6 0 0 0 32 0v-16z"),
      ("#fff3d6", "M-16 -5a16 6 0 0 0 32 0a16 6 0 0 0 -32 0z"),
      ("none", "M-16 -2l8 18l8 -15l8 15l8 -18M-14 -19l11 13M14 -19l-11 13"),
    ]
  }
}
