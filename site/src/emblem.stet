// The sign of each occasion, drawn round the origin in a circle of radius 10.
import ./news { Occasion }

pub view Emblem(occasion: Occasion) {
  <g class="emblem {occasion.name}">
    <circle r="10"/>
    <path d={outline(occasion)}/>
  </g>
}

// An emblem to put among words.
pub view InlineEmblem(occasion: Occasion) {
  <svg viewBox="-11 -11 22 22" aria-hidden="true"><Emblem occasion={occasion}/></svg>
}

// These are a star, a heart, a ship and an hourglass.
table outline(occasion: Occasion) -> Str {
  :birth      => "M0 -7 L2 -2 L7 0 L2 2 L0 7 L-2 2 L-7 0 L-2 -2 Z"
  :wedding    => "M0 6 C-11 -1 -4 -8 0 -3 C4 -8 11 -1 0 6"
  :emigration => "M-7 2.5 H7 L4 6.5 H-4 Z M0.5 -8 L6 1 H0.5 Z M-1 -5 V1 H-5.5 Z"
  :death      => "M-4.5 -6 H4.5 L0.7 0 L4.5 6 H-4.5 L-0.7 0 Z"
}
