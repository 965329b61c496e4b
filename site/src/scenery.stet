// The parts of the picture that aren't books or shelves.
import ./books { Shelf }
import ./entry { centimeters }
import ./geometry { Ledge, case_left, case_top, longest_shelf }

// The sea and the sand run far past the picture's edges, to fill the page.
pub view Beach(shore: F64) {
  horizon = min(376.0, shore - 160.0)

  <circle class="sun" cx="0" cy={horizon - 40.0} r="84"/>
  <rect class="sea" x="-4000" y={horizon} width="9000" height={shore - horizon}/>
  for row in 0..((shore - horizon - 50.0) / 62.0).to_int_clamped(0, 999) {
    <path class="ripples" d="M{-4000 - row * 83 % 280} {horizon + 45.0 + F64(row) * 62.0}h9000"/>
  }
  <g transform="translate(0 {shore})">
    <rect class="sand" x="-4000" y="-16" width="9000" height="90000"/>
    <path class="foam" d="M-4000 -16q50 12 100 0{"t100 0".repeat(90)}"/>
    <ellipse class="shadow" cx="450" cy="30" rx="450" ry="13"/>
    <path
      class="starfish"
      transform="translate(130 110) rotate(14)"
      d="M0-20 5-7 19-6 8 3 12 16 0 8-12 16-8 3-19-6-5-7z"
    />
  </g>
}

pub view Frame(bottom: F64) {
  <rect
    class="back"
    x={case_left}
    y={case_top - 20.0}
    width={longest_shelf}
    height={bottom - case_top + 20.0}
  />
  for x in [36, 850] {
    <rect class="post" x={x} y="40" width="14" height={bottom - 10.0} rx="3"/>
  }
  for stripe in 0..16 {
    <path
      class="awning"
      class.pale={stripe % 2 == 1}
      d="M{50 + stripe * 50} 8h50L{73 + stripe * 54} 58a27 22 0 0 1-54 0z"
    />
  }
}

pub view BasketBack(ledge: Ledge) {
  <path
    class="handle"
    d="M{ledge.left - 6.0} {ledge.floor - 30.0}c0-110 {ledge.width + 12.0}-110 {ledge.width + 12.0} 0"
  />
}

pub view BasketFront(contents: Shelf, ledge: Ledge) {
  <g class="basket" transform="translate({ledge.left} {ledge.floor})">
    <path class="wicker" d="M-12-30H{ledge.width + 12.0}l-8 36H-4z"/>
    <path
      class="weave"
      d="M-8-18H{ledge.width + 8.0}M2-9H{ledge.width + 6.0}M-4 0H{ledge.width + 4.0}"
    />
    <path class="rim" d="M-12-30H{ledge.width + 12.0}"/>
    <text class="room" x={ledge.width + 6.0} y="28">
      "Basket: {centimeters(contents.load())} of {centimeters(contents.width)} cm used"
    </text>
  </g>
}
