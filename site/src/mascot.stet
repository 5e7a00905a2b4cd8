// Pat stands between the trays, patting a head and rubbing a belly for as long as a pair is held.
import ./grid { Cell }
import ./kit { Side }
import ./layout
import ./play

pub type Mood = calm | straining | hopeful | delighted

live mood: Mood = if play.current.hand is not none {
  if play.current.hand_fits() { :hopeful } else { :straining }
} else if play.current.board.is_solved() {
  :delighted
} else {
  :calm
}

table mouth(feeling: Mood) -> Str {
  :calm      => "M-7,-68 q7,6 14,0"
  :straining => "M-9,-66 q3,-4 6,0 t6,0 t6,0"
  :hopeful   => "M-9,-69 q9,11 18,0"
  :delighted => "M-10,-70 q10,20 20,0 z"
}

// Each eye follows its own half of the held pair.
pub view Mascot() {
  parts = play.current.kit()
  pins = Side.all.map(side => {
    play.current.hand.map(held => parts.half_pose(held.pair, side, held.pose).pin)
  })

  <Pat size={parts.size} feeling={@mood} watching={(pins[0], pins[1])}/>
}

pub view Pat(size: Int, feeling: Mood, watching: (Cell?, Cell?)) {
  feet = layout.between_trays(size)

  <g
    class="mascot mood-{feeling.name}"
    transform="translate({feet.svg()}) scale(0.0125)"
    aria-hidden="true"
  >
    <ellipse class="ground" rx="40" ry="5"/>
    <path class="limb" d="M-14,-16 v12 h-7 M14,-16 v12 h7"/>
    <path
      class="body"
      d="M0,-112 C26,-112 33,-88 36,-56 C39,-24 24,-11 0,-11 C-24,-11 -39,-24 -36,-56 C-33,-88 -26,-112 0,-112"
    />
    <ellipse class="belly" cy="-37" rx="23" ry="19"/>
    <Eye x={-12} pin={watching.0} size={size}/>
    <Eye x={12} pin={watching.1} size={size}/>
    <path class="mouth" d={mouth(feeling)}/>
    <g class="patting">
      <path class="limb" d="M-33,-64 C-58,-82 -46,-122 -14,-119"/>
      <ellipse class="paw" cx="-6" cy="-118" rx="12" ry="6.5"/>
    </g>
    <g class="rubbing">
      <path class="limb" d="M31,-62 C56,-50 42,-30 12,-36"/>
      <circle class="paw" cx="5" cy="-37" r="8.5"/>
    </g>
  </g>
}

view Eye(x: Int, pin: Cell?, size: Int) {
  across = pin.map(it => glance(it.x, size)) else 0.0
  down = pin.map(it => glance(it.y, size)) else 0.0

  <circle class="eye" cx={x} cy="-85" r="10"/>
  <circle class="pupil" cx={x} cy="-85" r="4.5" style.translate="{across}px {down}px"/>
}

fn glance(position: Int, size: Int) -> F64 { (F64(position) / F64(size - 1) - 0.5) * 8.0 }
