// One recipe card, drawn around its own middle.
import ../rules/words { Word, word_size }
import ./cousins { Cousin }
import ./layout { Spot, card_height, card_width }
import ./lettering { Handwriting, letter_x }
import ./portrait { GrandmotherPortrait, Portrait }
import ./quirks { wobble }
import ./slips { Slip }
import ./stains { Blot }

// How far below the card's middle its word is written.
const word_y = 11.0

// `slips` are those of the whole page. The original is the card at the top of a finished tree.
pub view Card(
  spot: Spot,
  owner: Cousin?,
  slips: [Slip],
  is_original: Bool,
  is_lit: Bool,
  children: view(),
) {
  <g
    class="card-spot"
    class.lit={is_lit}
    data-word={spot.word.text}
    style.translate="{spot.at.x}px {spot.at.y}px"
    style.rotate="{wobble(spot.word, 30) * 2.6}deg"
  >
    match owner {
      some(cousin) => <CousinCard word={spot.word} cousin={cousin} is_original={is_original}/>
      none => <LostCard word={spot.word} is_original={is_original}/>
    }
    <Corrections word={spot.word} slips={slips}/>
    children()
  </g>
}

// A letter that was misread is under a stain, and one that was miscopied is ringed in red.
view Corrections(word: Word, slips: [Slip]) {
  <g transform="translate(0 {word_y})">
    for place in 0..word_size {
      if slips.first_where(slip => slip.from == word and slip.place == place) is some(slip) {
        <Blot slip={slip}/>
      }
    }
    if slips.first_where(slip => slip.to == word) is some(slip) {
      <path
        class="ring"
        data-ring={slip.place}
        transform="translate({letter_x(slip.place)} 0)"
        d="M7-20C-16-27-21 18-2 21C18 24 22-17-3-22"
      />
    }
  </g>
}

// The frame round the album mustn't hear the press, or it would take two for a double tap and zoom.
pub view RemoveButton(word: Word, on.press) {
  <g
    id="remove-{word.text}"
    class="remove"
    transform="translate(70 -38)"
    role="button"
    tabindex="0"
    aria-label="Remove {word.text}"
    on.pointerdown={event.stop_propagation()}
    on.click={on.press()}
    on.keydown.enter.prevent={on.press()}
    on.keydown.space.prevent={on.press()}
  >
    <circle class="reach" r="26"/>
    <circle class="knob" r="11"/>
    <path d="M-4-4l8 8M4-4l-8 8"/>
  </g>
}

view CousinCard(word: Word, cousin: Cousin, is_original: Bool) {
  <g class="kept" role="img" aria-label="{cousin.first_name}'s card, {word.text}">
    <Paper/>
    <path class="heading-rule" d="M-74-17H74"/>
    <path class="rules" d="M-74 6H74M-74 29H74"/>
    <text class="heading" x="66" y="-23" text-anchor="end">"Cousin {cousin.first_name}"</text>
    <g transform="translate(0 {word_y})" style.color={cousin.ink}>
      <Handwriting word={word} slant={cousin.slant}/>
    </g>
    <Portrait cousin={cousin}/>
    if is_original {
      <text class="praise" x="-26" y="-50">"right all along!"</text>
    }
  </g>
}

view LostCard(word: Word, is_original: Bool) {
  <g class="lost" role="img" aria-label="Lost card, {word.text}">
    <Paper/>
    <path class="rules" d="M-74-17H74M-74 29H74"/>
    <g transform="translate(0 {word_y})"><Handwriting word={word} slant={-6.0}/></g>
    if is_original {
      <text class="heading" x="-27" y="-23">"Grandmother"</text>
      <text class="praise" x="-26" y="-50">"the original!"</text>
      <GrandmotherPortrait/>
    } else {
      <text class="heading" y="-23" text-anchor="middle">"a lost card"</text>
      <path class="tape" d="M-86-30l30-22 2 4 4 1 1 4 4 2-30 22-2-4-4-1-1-4z"/>
    }
  </g>
}

view Paper() {
  (left, top) = (-card_width / 2.0, -card_height / 2.0)

  <rect
    class="shadow"
    x={left + 1.0}
    y={top + 3.0}
    width={card_width + 2.0}
    height={card_height + 1.0}
    rx="5"
  />
  <rect class="paper" x={left} y={top} width={card_width} height={card_height} rx="3"/>
}
