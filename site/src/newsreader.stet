// The drawing of the newsreader. Its origin is the middle of her face.

pub type Mood = calm | pleased | worried | panicked | stumbling | mortified

table brows(mood: Mood) -> Literal {
  :calm                  => "M-35 -26q11 -7 24 -2M35 -26q-11 -7 -24 -2"
  :pleased               => "M-35 -29q11 -9 24 -3M35 -29q-11 -9 -24 -3"
  :worried or :mortified => "M-35 -24q13 0 24 -9M35 -24q-13 0 -24 -9"
  :panicked              => "M-35 -28q11 -3 24 -11M35 -28q-11 -3 -24 -11"
  :stumbling             => "M-35 -28q11 0 24 6M35 -31q-11 -12 -24 -3"
}

table mouth(mood: Mood) -> Literal {
  :calm      => "M-16 31q16 5 32 0q-16 15 -32 0z"
  :pleased   => "M-20 29q20 4 40 0q-4 19 -20 19t-20 -19z"
  :worried   => "M-14 38q14 -10 28 0q-14 3 -28 0z"
  :panicked  => "M-15 47q0 -20 15 -20t15 20q-15 -4 -30 0z"
  :stumbling => "M-19 38q6 -12 15 -5t22 -4q3 15 -13 13t-24 -4z"
  :mortified => "M-12 38l24 -2v1l-24 2z"
}

// One of these springs loose at each stumble.
const stray_hairs: [Literal] = [
  "M18 -78q2 -22 20 -20t2 -16",
  "M-52 -48q-20 -4 -18 -20t-16 -12",
  "M62 -26q20 0 18 -16t16 -10",
  "M-18 -78q-12 -10 -4 -20t-8 -16",
  "M-66 0q-18 6 -20 -8t-14 2",
  "M44 -62q8 -20 22 -14t12 -12",
  "M66 22q14 12 22 0t14 4",
]

pub view Newsreader(mood: Mood, is_talking: Bool, stumbles: Int) {
  disarray = min(stumbles, stray_hairs.size)

  <g class="newsreader {mood.name}" class.talking={is_talking}>
    <Jacket/>
    <g class="head">
      for i in 0..disarray { <path class="stray" d={stray_hairs[i]}/> }
      <Face mood={mood}/>
      <g class="glasses" transform="rotate({disarray * 3 / 2})">
        <rect x="-41" y="-19" width="35" height="29" rx="12"/>
        <rect x="6" y="-19" width="35" height="29" rx="12"/>
        <path d="M-6 -7q6 -4 12 0M-41 -9l-9 -3M41 -9l9 -3"/>
      </g>
    </g>
  </g>
}

view Jacket() {
  <path class="back-hair" d="M-64 0h128v50q0 20 -24 20h-80q-24 0 -24 -20z"/>
  <path class="jacket" d="M-112 200l8 -76q4 -28 34 -35l44 -12h52l44 12q30 7 34 35l8 76z"/>
  <path class="blouse" d="M-27 77h54l-27 100z"/>
  <path class="neck" d="M-18 40h36v40l-18 27l-18 -27z"/>
  <path class="lapel" d="M-27 75l-24 34l17 8l-9 14l43 56zM27 75l24 34l-17 8l9 14l-43 56z"/>
  <path class="seam" d="M-74 140l2 60M74 140l-2 60"/>
  <path class="pearls" d="M-19 80q19 26 38 0"/>
}

view Face(mood: Mood) {
  <path
    class="hair"
    d="M0 -82c-52 0 -70 40 -70 86q-8 50 12 62l22 -20h72l22 20q20 -12 12 -62c0 -46 -18 -86 -70 -86z"
  />
  <path class="skin" d="M-51 -20c0 -56 102 -56 102 0v22c0 38 -26 61 -51 61s-51 -23 -51 -61z"/>
  <path class="hair" d="M-56 -8c-6 -84 118 -84 112 0q-8 -34 -32 -48q-24 18 -62 18q-14 10 -18 30z"/>
  <path class="shine" d="M-46 -52q18 -22 50 -20"/>
  for side in [-1, 1] {
    <circle class="earring" cx={53 * side} cy="22" r="5"/>
    <ellipse class="cheek" cx={33 * side} cy="22" rx="10" ry="7"/>
    <g transform="translate({23 * side} -4)">
      <g class="eye"><ellipse rx="10" ry="7.5"/><circle r="4.8"/></g>
    </g>
  }
  <path class="brows" d={brows(mood)}/>
  <path class="nose" d="M-5 18q5 5 10 0"/>
  <path class="mouth" d={mouth(mood)}/>
  if mood is :worried | :panicked | :mortified {
    <path class="sweat" d="M44 -42q12 18 0 18t0 -18z"/>
  }
}
