// A page of the family album, with its cards and the links between them.
import ../rules/tree { Tree }
import ../rules/words { Word, is_slip }
import ./card { Card, RemoveButton }
import ./cousins { owner_of }
import ./layout { Format, Link, card_height, lay_out }
import ./slips { Slip }

// The cards that are one slip from `linked_to` light up.
pub view Drawing(
  label: Str,
  cousins: [Word],
  trees: [Tree],
  format: Format,
  linked_to: Word? = none,
  can_remove: Bool = false,
  on.remove: Word,
) {
  live sheet = lay_out(trees, format)
  live slips = @sheet.links.map(link => Slip(link.from.word, link.to.word))

  <svg class="album" viewBox="0 0 {@sheet.width} {@sheet.height}" role="group" aria-label={label}>
    <g
      class="contents"
      style.translate="{@sheet.width / 2.0}px {@sheet.height / 2.0}px"
      style.scale="{@sheet.scale}"
    >
      // A link's shape is part of its key, so it's inked in afresh whenever its cards move.
      for link in @sheet.links key "{link.from.word.text} {link.to.word.text} {curve(link)}" {
        <Thread link={link}/>
      }
      // A card only glides if it keeps its place among the elements, so they're in a fixed order.
      for spot in @sheet.spots.sorted_by(it => it.word.text[..]) key spot.word.text {
        owner = owner_of(spot.word, cousins)
        <Card
          spot={spot}
          owner={owner}
          slips={@slips}
          is_original={trees is [only] and only.root() == spot.word}
          is_lit={linked_to is some(word) and is_slip(word, spot.word)}
        >
          if can_remove and owner is none {
            <RemoveButton word={spot.word} on.press={on.remove(spot.word)}/>
          }
        </Card>
      }
    </g>
  </svg>
}

view Thread(link: Link) {
  slip = Slip(link.from.word, link.to.word)

  <g class="thread" data-link="{link.from.word.text}-{link.to.word.text}">
    <path d={curve(link)} pathLength="1"/>
    <g
      class="note"
      transform="translate({link.to.at.x} {link.to.at.y - card_height / 2.0 - 9.0}) rotate(-3)"
    >
      <text x="8">
        <tspan class="change">"{slip.was()} to {slip.became()}"</tspan>", {slip.spill.name}"
      </text>
    </g>
  </g>
}

// The line leaves the foot of one card, and comes straight down into the head of the other.
fn curve(link: Link) -> Text {
  (from, to) = (link.from.at, link.to.at)
  (start, end) = (from.y + card_height / 2.0 - 4.0, to.y - card_height / 2.0 + 4.0)
  (left, right) = (from.x + 2.0, to.x - 1.0)
  "M{from.x} {start}C{left} {start + 26.0} {right} {start + 4.0} {to.x} {start + 44.0}V{end}"
}
