// The drawing of each drummer, which fits inside their ring of dots.
import ./drummer { Drummer }

pub type Mood = asleep | searching | happy
pub type Stroke = waiting | left_hand | right_hand

pub view Portrait(drummer: Drummer, mood: Mood, stroke: Stroke) {
  <g class="portrait {mood.name}">
    <path class="shirt" d="M -31 30 Q -32 -6 0 -6 Q 32 -6 31 30 Z"/>
    <g class="head" class.nods={stroke != :waiting}>
      <path class="hair" d={back_hair(drummer)}/>
      <circle class="skin" cy="-24" r="20"/>
      <path class="hair" d={front_hair(drummer)}/>
      <path class="hat" d={hat(drummer)}/>
      <Face mood={mood}/>
    </g>
    <Instrument drummer={drummer}/>
    <circle class="skin hand left" class.strikes={stroke == :left_hand} cx="-29" cy="10" r="6.5"/>
    <circle class="skin hand" class.strikes={stroke == :right_hand} cx="29" cy="10" r="6.5"/>
    if mood == :asleep {
      <path class="snore" d="M 31 -27 h 6 l -6 7 h 6 M 39 -41 h 9 l -9 10 h 9"/>
    }
  </g>
}

view Face(mood: Mood) {
  match mood {
    :asleep => <path class="line" d="M -12 -23 q 4 4 8 0 M 4 -23 q 4 4 8 0 M -2 -12 h 4"/>
    :searching => <path class="line" d="M -4 -12 l 8 -1"/>
    :happy => <path class="grin" d="M -8 -16 h 16 a 8 7.5 0 0 1 -16 0 Z"/>
  }
  if mood != :asleep {
    <circle class="eye" cx="-7.5" cy="-23" r="2.4"/>
    <circle class="eye" cx="7.5" cy="-23" r="2.4"/>
  }
}

table back_hair(drummer: Drummer) -> Str {
  :ada         => "M -19 -10 A 29 29 0 1 1 19 -10 Z"
  :cleo        => "M -25 -4 V -26 a 25 24 0 0 1 50 0 V -4 Z"
  :esi         => "M -14 -36 a 11 11 0 1 1 1 -1 Z M 14 -36 a 11 11 0 1 0 -1 -1 Z"
  :dev         => "M -22 -26 a 22 22 0 0 1 44 0 a 22 29 0 0 1 -44 0 Z"
  :bo or :finn => "M -23 -20 V -32 H 23 V -20 Z"
}

table front_hair(drummer: Drummer) -> Str {
  :cleo => "M -21 -29 a 21 18 0 0 1 42 0 Z"
  :dev  => "M -21 -27 Q -26 -50 -4 -51 Q 12 -58 20 -49 Q 24 -38 21 -27 Q 14 -40 -10 -36 Z"
  else  => "M -21 -26 a 21 20 0 0 1 42 0 Q 0 -46 -21 -26 Z"
}

table hat(drummer: Drummer) -> Str {
  :ada         => "M -22 -28 Q 0 -47 22 -28 L 21 -35 Q 0 -54 -21 -35 Z"
  :bo          => "M -22 -31 a 22 21 0 0 1 43 -5 h 11 a 2.5 2.5 0 0 1 0 5 Z"
  :cleo        => "M 15 -42 l -9 -8 l -2 12 Z M 15 -42 l 11 -3 l -4 12 Z"
  :dev or :esi => "M -21 -17 a 3 3 0 1 0 0.1 0 Z M 21 -17 a 3 3 0 1 0 0.1 0 Z"
  :finn        => "M -23 -31 a 23 22 0 0 1 46 0 Z M 0 -51 a 5.5 5.5 0 1 1 0.1 0 Z"
}

view Instrument(drummer: Drummer) {
  match drummer {
    :ada => {
      <path class="wood" d="M -27 15 v 18 a 27 7 0 0 0 54 0 v -18 Z"/>
      <path class="cord" d="M -25 19 l 8 18 l 8 -15 l 9 17 l 9 -17 l 8 15 l 8 -18"/>
      <ellipse class="hide" cy="15" rx="27" ry="7"/>
    }
    :bo => {
      <path class="steel" d="M -24 19 v 13 a 24 6 0 0 0 48 0 v -13 Z"/>
      <path class="cord" d="M -15 25 v 10 M 0 26 v 11 M 15 25 v 10"/>
      <ellipse class="hide" cy="19" rx="24" ry="6"/>
    }
    :cleo => {
      <path class="brass" d="M -5 3 h 10 v 7 a 15.5 15.5 0 1 1 -10 0 Z"/>
      <path class="beads" d="M -9 18 h 19 M -12 25 h 25 M -9 32 h 19"/>
    }
    :dev => {
      <path class="wood" d="M -17 11 q -5 15 4 29 h 26 q 9 -14 4 -29 Z"/>
      <path class="cord" d="M -18 21 q 18 7 36 0 M -16 31 q 16 6 32 0"/>
      <ellipse class="hide" cy="11" rx="17" ry="5"/>
    }
    :esi => <path class="sticks" d="M -24 12 L 16 33 M 24 12 L -16 33"/>
    :finn => {
      <path class="brass" d="M -9 7 h 18 l 8 27 h -34 Z"/>
      <ellipse class="wood" cy="34" rx="17" ry="4.5"/>
    }
  }
}
