// Spills on the cards, and the marks that the years have left on the page.
import ../rules/words { Word }
import ./lettering { letter_x }
import ./quirks { wobble }
import ./slips { Slip }

const blot_points = 9
const full_turn = 6.2832

// The stain over the letter that was misread.
pub view Blot(slip: Slip) {
  <g
    class="blot"
    data-stain={slip.place}
    transform="translate({letter_x(slip.place)} 0)"
    style.color={slip.spill.color}
  >
    <path d={outline(slip.from, 100 + 20 * slip.place)}/>
    <circle cx={wobble(slip.from, 50 + slip.place) * 16.0} cy="24" r="2.6"/>
    <circle cx={wobble(slip.from, 60 + slip.place) * 16.0} cy="-23" r="1.7"/>
  </g>
}

// A closed curve, which passes through the midpoints between the corners of an uneven ring.
fn outline(word: Word, which: Int) -> Text {
  corners = List.filled_by(blot_points, at => {
    angle = full_turn * F64(at) / F64(blot_points)
    radius = 19.0 + 6.0 * wobble(word, which + at)
    (radius * angle.cos() * 0.9, radius * angle.sin())
  })

  var path = ""
  for at in 0..=blot_points {
    ((x, y), (next_x, next_y)) = (corners[at % blot_points], corners[(at + 1) % blot_points])
    middle = pair((x + next_x) / 2.0, (y + next_y) / 2.0)
    path.add(if at == 0 { "M{middle}" } else { "Q{pair(x, y)} {middle}" })
  }

  path
}

fn pair(x: F64, y: F64) -> Text { "{x.to_fixed(1)} {y.to_fixed(1)}" }

// The marks are behind the tree, and each recipe's page has them in different places.
pub view PageMarks(seed: Word) {
  <div class="marks" aria-hidden="true">
    <svg
      class="ring"
      viewBox="-100 -100 200 200"
      style.top="{14.0 + 14.0 * wobble(seed, 70)}%"
      style.rotate="{180.0 * wobble(seed, 71)}deg"
    >
      <filter id="seep">
        <feTurbulence type="fractalNoise" baseFrequency="0.035" numOctaves="3"/>
        <feDisplacementMap in="SourceGraphic" scale="9"/>
      </filter>
      <g filter="url(#seep)">
        <circle class="wash" r="72"/>
        <path d="M-72 0A72 72 0 1 1 -30 65" stroke-width="4"/>
        <path d="M20-67A70 70 0 0 1 45 54" stroke-width="9"/>
        <path d="M-58 22A72 72 0 0 1 62-38" stroke-width="2"/>
      </g>
    </svg>
    <svg class="splash" viewBox="-40 -40 80 80" style.left="{24.0 + 16.0 * wobble(seed, 72)}%">
      <path d={outline(seed, 200)} filter="url(#seep)"/>
      <circle cx="27" cy="14" r="2.4"/>
      <circle cx="34" cy="21" r="1.2"/>
      <circle cx="-24" cy="20" r="1.6"/>
    </svg>
    <Sprig/>
  </div>
}

view Sprig() {
  <svg class="sprig" viewBox="-60 -190 120 200">
    <path class="stem" d="M0 5Q-4-80 2-160"/>
    for at in 0..11 {
      side = if at % 2 == 0 { 1.0 } else { -1.0 }
      size = 1.0 - 0.045 * F64(at)
      <path
        class="leaf"
        d="M0 0C-12-14-9-34 0-48C9-34 12-14 0 0V-38"
        transform="translate(-1 {-38 - 12 * at}) rotate({side * (58.0 - 4.5 * F64(at))}) scale({size})"
      />
    }
    <path class="tape" d="M-24-24l47-6 2 18-47 6z"/>
  </svg>
}
