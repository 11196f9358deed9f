// The drawings of the washing. Each piece hangs from the origin.
import ./valley { Washing }

pub table width(washing: Washing) -> F64 {
  :sheets or :quilts => 46.0
  :shirts            => 36.0
  :nightgowns        => 30.0
  :socks             => 18.0
  else               => 24.0
}

table outline(washing: Washing) -> Str {
  :sheets     => "M -23 0 L 23 0 Q 29 18 24 37 Q 12 42 1 37 Q -11 33 -22 39 Q -18 19 -23 0 Z"
  :quilts     => "M -22 0 H 22 Q 24 17 22 35 Q 0 38 -22 35 Q -20 17 -22 0 Z"
  :shirts     => "M -10 0 H -4 L 0 5 L 4 0 H 10 L 19 13 L 13 17 L 10 12 V 31 Q 0 35 -10 31 V 12 L -13 17 L -19 13 Z"
  :nightgowns => "M -8 0 H -4 Q 0 7 4 0 H 8 L 14 8 L 8 12 L 15 38 q -5 4 -10 1 q -5 3 -10 0 q -5 3 -10 -1 L -8 12 L -14 8 Z"
  :socks      => "M -7 0 H 3 V 15 L 10 20 Q 13 27 5 27 L -5 22 Q -7 20 -7 17 Z"
  :long_johns => "M -10 0 H 10 L 12 38 H 5 L 0 12 L -5 38 H -12 Z"
  :overalls   => "M -8 0 H -5 V 7 H 5 V 0 H 8 V 13 L 11 16 L 12 38 H 3 L 0 23 L -3 38 H -12 L -11 16 L -8 13 Z"
  :towels     => "M -12 0 H 12 Q 14 16 12 32 H -12 Q -10 16 -12 0 Z"
}

// Folds, seams and stripes.
table trim(washing: Washing) -> Str {
  :sheets     => "M -11 3 Q -7 16 -10 28 M 10 3 Q 15 16 12 31"
  :quilts     => "M -21 12 H 22 M -21 24 H 22 M -11 1 V 35 M 0 1 V 36 M 11 1 V 35"
  :shirts     => "M 0 6 V 32 M 4 12 H 8"
  :nightgowns => "M -8 13 Q 0 16 8 13 M -3 18 L -5 34 M 3 18 L 5 34"
  :socks      => "M -6 5 H 2 M -6 9 H 2"
  :long_johns => "M -9 4 H 9 M -11 34 H -5 M 5 34 H 11"
  :overalls   => "M -3 11 H 3 V 16 H -3 Z"
  :towels     => "M -10 7 H 11 M -10 22 H 12 M -10 26 H 12"
}

// The wind reaches each piece a little after the one before it, by its `order` along the line.
pub view Piece(washing: Washing, order: Int = 0, is_dry: Bool = false, is_pink: Bool = false) {
  <g class="piece {washing.name}" class.dry={is_dry} class.pink={is_pink} style.--order={order}>
    <path class="cloth" d={outline(washing)}/>
    <path class="trim" d={trim(washing)}/>
  </g>
}

// A still picture of one piece, to go beside a load's name.
pub view Badge(washing: Washing, is_pink: Bool = false) {
  <svg class="still" viewBox="-27 -4 56 48" aria-hidden="true">
    <Piece washing={washing} is_dry is_pink={is_pink}/>
  </svg>
}
