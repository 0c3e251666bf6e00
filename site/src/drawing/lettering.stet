// Capitals drawn as pen strokes, so that the cards are handwritten whatever fonts a device has.
import ../rules/words { Word, word_size }
import ./quirks { wobble }

const letter_pitch = 29.0

// Where the middle of a letter is, measured from the middle of its word.
pub fn letter_x(place: Int) -> F64 { (F64(place) - 1.5) * letter_pitch }

pub view Handwriting(word: Word, slant: F64 = 0.0) {
  <g class="handwriting">
    for place in 0..word_size {
      x = letter_x(place) + wobble(word, place)
      y = wobble(word, 10 + place) * 1.4
      tilt = wobble(word, 20 + place) * 3.5
      <path
        d={strokes(word.text[place])}
        pathLength="1"
        transform="translate({x} {y}) rotate({tilt}) skewX({slant}) translate(-10 -14)"
        style.animation-delay="{place * 110}ms"
      />
    }
  </g>
}

// Each letter fits a box that's about 20 wide and 28 high.
table strokes(letter: u8) -> Literal {
  'A'  => "M0 28Q6 12 10 0Q14 15 20 28M3 19Q10 17 18 17"
  'B'  => "M3 1Q4 15 3 28M1 2C18-4 22 11 7 13C24 11 24 30 2 27"
  'C'  => "M18 5C13-4 1 2 1 15S13 32 19 23"
  'D'  => "M3 1Q4 15 3 28M0 2C25-4 26 28 1 27"
  'E'  => "M17 0Q9 1 3 1Q4 15 2 27Q10 28 18 26M3 14L14 13"
  'F'  => "M18 0Q10 1 3 1Q5 15 3 28M3 14L15 13"
  'G'  => "M18 4C11-4 0 3 1 16C2 31 18 30 18 17M10 17L21 16M18 17L19 28"
  'H'  => "M2 0Q3 15 2 28M18 0Q17 14 18 28M0 15Q10 14 20 13"
  'I'  => "M10 1Q11 14 10 27M4 1L16 0M4 28L17 27"
  'J'  => "M14 1C15 16 16 28 8 28Q2 28 1 21M6 1L20 0"
  'K'  => "M3 0Q4 15 3 28M18 0Q12 9 4 15M7 13Q13 23 20 28"
  'L'  => "M4 0Q5 15 3 27Q11 28 19 26"
  'M'  => "M-1 28Q1 14 2 0Q6 12 10 20Q14 10 18 0Q19 15 21 28"
  'N'  => "M2 28Q3 14 2 0Q9 16 18 28Q17 13 19 0"
  'O'  => "M11 0C-3 1-3 28 10 28C23 28 24 0 8 2"
  'P'  => "M4 1Q5 15 4 28M1 2C22-5 25 17 5 16"
  'Q'  => "M11 0C-3 1-3 27 10 27C23 27 24 0 8 2M11 20Q15 27 22 30"
  'R'  => "M3 1Q4 15 3 28M1 2C21-5 23 14 5 15Q13 20 19 28"
  'S'  => "M17 4C12-3 1 1 3 8C5 15 18 13 18 21C17 30 4 29 1 23"
  'T'  => "M0 2Q10 0 21 0M10 1Q11 15 10 28"
  'U'  => "M2 0C1 17 1 28 10 28C18 28 18 15 18 0"
  'V'  => "M0 0Q6 14 10 28Q14 12 20 0"
  'W'  => "M-2 0Q1 15 4 28Q8 18 10 8Q13 19 16 28Q19 13 22 0"
  'X'  => "M1 0Q9 14 19 28M18 0Q10 13 1 28"
  'Y'  => "M1 0Q5 9 10 15Q15 8 19 0M10 15L10 28"
  'Z'  => "M2 1Q10 1 18 0Q9 14 1 27Q10 28 20 26"
  else => ""
}
