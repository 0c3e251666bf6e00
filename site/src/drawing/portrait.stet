// The small sepia photographs on the cards.
import ./cousins { Cousin }

// `back` is the hair behind the head, `front` is what covers it, and `trim` is drawn as thin lines.
data Likeness { skin: Literal, hair: Literal, back: Literal, front: Literal, trim: Literal }

fn likeness(cousin: Cousin) -> Likeness {
  match cousin {
    :ada => Likeness {
      skin: "#ecd3ab",
      hair: "#8b7b68",
      back: "M-5-15a5 5 0 1 1 10 0z",
      front: "M-9-2C-12-18 12-18 9-2Q6-9 0-10Q-6-9-9-2z",
      trim: "M-6.4-2a2.9 2.9 0 1 0 5.8 0a2.9 2.9 0 1 0-5.8 0M.6-2a2.9 2.9 0 1 0 5.8 0a2.9 2.9 0 1 0-5.8 0",
    }
    :bram => Likeness {
      skin: "#e0bf92",
      hair: "#38281a",
      back: "",
      front: "M-13-7H13V-9H8C9-22-9-22-8-9H-13zM-6 4Q-2 0 0 2Q2 0 6 4Q2 5 0 3.5Q-2 5-6 4z",
      trim: "",
    }
    :cora => Likeness {
      skin: "#b0855a",
      hair: "#2c1f16",
      back: "M-9 6a5 5 0 0 1-4-9a6 6 0 0 1 4-10a7 7 0 0 1 11-3a7 7 0 0 1 10 7a6 6 0 0 1 2 9a4 4 0 0 1-5 6z",
      front: "M-9-5C-9-16 9-16 9-5Q0-11-9-5z",
      trim: "M-5-4.6l3-.6M5-4.6l-3-.6",
    }
    :dev => Likeness {
      skin: "#c0976a",
      hair: "#251b14",
      back: "",
      front: "M-9-3C-13-19 13-21 9-3Q8-9 4-9Q-4-6-7-9zM-8 1Q-7 13 0 13T8 1Q6 8 0 8T-8 1z",
      trim: "",
    }
    :effie => Likeness {
      skin: "#f0dab6",
      hair: "#94592b",
      back: "M-8-6Q-17 3-12 17Q-7 8-6 2zM8-6Q17 3 12 17Q7 8 6 2z",
      front: "M-9-1C-13-18 13-18 9-1L7-6H-7z",
      trim: "M-6 1.5h.5M-4.5 2.5h.5M5.5 1.5h.5M4 2.5h.5",
    }
    :felix => Likeness {
      skin: "#e6c9a0",
      hair: "#a39580",
      back: "M-7 1Q-16-3-11-7Q-13-12-5-10zM7 1Q16-3 11-7Q13-12 5-10z",
      front: "M-6 11L6 17V11L-6 17z",
      trim: "M-6-5l4-1M6-5l-4-1M.6-2a2.9 2.9 0 1 0 5.8 0a2.9 2.9 0 1 0-5.8 0M6.4-2Q9 6 7 12",
    }
  }
}

const grandmother = Likeness {
  skin: "#e9cfa8",
  hair: "#f7f1e3",
  back: "M-6-14a6.5 6 0 1 1 12 0zM-8 1a5 5 0 0 1-3-9H11a5 5 0 0 1-3 9z",
  front: "M-9-3C-11-17 11-17 9-3Q5-10 0-9Q-5-10-9-3zM-9 12Q-6 20 0 15Q6 20 9 12L3 11L0 14L-3 11z",
  trim: "M-6.4-2.4a2.9 2.9 0 0 0 5.8 0H.6a2.9 2.9 0 0 0 5.8 0M-5 2.5q-.6 1.5 0 3M5 2.5q.6 1.5 0 3",
}

pub view Portrait(cousin: Cousin) {
  <Photograph looks={likeness(cousin)} coat={cousin.ink} tilt={cousin.slant * 0.4 - 4.0}/>
}

pub view GrandmotherPortrait() {
  <Photograph looks={grandmother} coat="#3a2230" tilt={-7.0}/>
}

view Photograph(looks: Likeness, coat: Literal, tilt: F64) {
  <g class="portrait" transform="translate(-56 -42) rotate({tilt})">
    <rect class="shadow" x="-21" y="-24" width="45" height="53" rx="2"/>
    <rect class="mount" x="-22" y="-26" width="44" height="52"/>
    <rect class="backdrop" x="-18" y="-22" width="36" height="44"/>
    <path class="coat" d="M-16 22C-15 8 15 8 16 22z" style.fill={coat}/>
    <path d={looks.back} style.fill={looks.hair}/>
    <path d="M-3 6V12L0 15L3 12V6z" style.fill={looks.skin}/>
    <ellipse cy="-2" rx="8.2" ry="10.2" style.fill={looks.skin}/>
    <path d={looks.front} style.fill={looks.hair}/>
    <path class="eyes" d="M-3.5-2v.2M3.5-2v.2"/>
    <path class="lines" d="M-2.5 4.5Q0 6.5 2.5 4.5{looks.trim}"/>
    <path class="corners" d="M-23-27h10l-10 10zM23 27h-10l10-10z"/>
  </g>
}
