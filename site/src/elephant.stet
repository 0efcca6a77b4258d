// The elephant. At full scale it's 400 high, and sits on (0, 0).
import ./family { family_size }

const hide: Literal = "#9aa3bd"
const shade: Literal = "#838ca9"
const pale: Literal = "#b9c0d4"

// At six tons it no longer fits under the roof.
table scale_for(tons: Int) -> F64 {
  0    => 0.0
  1    => 0.34
  2    => 0.52
  3    => 0.7
  4    => 0.86
  5    => 1.0
  else => 1.16
}

// It grows with every person who knows, up to the whole family.
claim every tons in 0..family_size { scale_for(tons) < scale_for(tons + 1) }

pub view Elephant(tons: Int) {
  <g class="elephant" style.scale={scale_for(tons)}>
    <g class="breathing" stroke-linecap="round" stroke-linejoin="round">
      <Body/>
      <Head is_disguised={tons < 5}/>
    </g>
  </g>
}

// After the best ending, it's light enough to leave by balloon.
pub view DepartingElephant() {
  <svg viewBox="-300 -900 600 920" role="img" aria-label="The elephant, floating away">
    <path d="M0-390l-150-220M0-390v-290M0-390l150-220" stroke="#fffaf0" stroke-width="5"/>
    <ellipse cx="-170" cy="-690" rx="95" ry="112" fill="#ee8fae"/>
    <ellipse cx="170" cy="-690" rx="95" ry="112" fill="#7fae4a"/>
    <ellipse cy="-770" rx="100" ry="118" fill="#f2c14e"/>
    <g stroke-linecap="round" stroke-linejoin="round"><Body/><Head is_disguised={false}/></g>
  </svg>
}

// The secret, as it appears in a thought.
pub view ElephantMark() {
  <svg class="mark" viewBox="-20 -18 40 38" aria-hidden="true">
    <path d="M-11-5v4M11-5v4" stroke={shade} stroke-width="17" stroke-linecap="round"/>
    <circle cy="-4" r="11" fill={pale}/>
    <path d="M0 2v8q1 7 8 4" fill="none" stroke={pale} stroke-width="7" stroke-linecap="round"/>
    <path d="M-5-5h.1M5-5h.1" stroke="#382a2e" stroke-width="3.4" stroke-linecap="round"/>
  </svg>
}

view Body() {
  <path d="M-150 0q-60-150 40-260h220q100 110 40 260z" fill={shade}/>
  <ellipse cy="-105" rx="105" ry="100" fill={hide}/>
  for side in [-1, 1] {
    <g transform="scale({side} 1)">
      <path d="M112-205q30 60-42 84" fill="none" stroke="#757e9c" stroke-width="62"/>
      <path d="M112-208q30 60-42 84" fill="none" stroke={hide} stroke-width="58"/>
      <path d="M50-136h.1M47-121h.1M55-107h.1" stroke="#f4efe6" stroke-width="12"/>
      <ellipse cx="150" cy="-50" rx="56" ry="58" fill={hide}/>
      <ellipse cx="153" cy="-40" rx="33" ry="32" fill={pale}/>
      <path d="M126-84h.1M152-91h.1M178-82h.1" stroke="#f4efe6" stroke-width="17"/>
    </g>
  }
  <Teacup/>
}

view Teacup() {
  <path d="M22-138q20 0 0 17" fill="none" stroke="#fffaf0" stroke-width="5"/>
  <path d="M-26-146h52q0 34-26 34t-26-34M-40-112h80q-10 9-40 9t-40-9" fill="#fffaf0"/>
  <path d="M-23-137h46" stroke="#c23b4b" stroke-width="4"/>
}

view Head(is_disguised: Bool) {
  for side in [-1, 1] {
    <g transform="translate(0 -310) scale({side} 1)">
      <g class="ear">
        <path d="M55-50q80-60 140-10q36 60-20 130q-50 44-115-30z" fill={hide}/>
        <path d="M80-32q56-42 98-8q24 44-16 92q-36 28-80-26z" fill="#e3b1b8"/>
      </g>
    </g>
  }
  <ellipse cy="-304" rx="97" ry="94" fill={shade}/>
  <ellipse cy="-310" rx="94" ry="90" fill={pale}/>
  <path d="M-60-288h.1M60-288h.1" stroke="#e3b1b8" stroke-width="30"/>
  <path d="M-48-262q-16 30-2 52q6-26 22-42M48-262q16 30 2 52q-6-26-22-42" fill="#fffaf0"/>
  <g class="trunk">
    <path
      d="M-29-285q-2 70 18 100q24 28 58 4q10-14-6-22q-18 10-20-12q0-30 8-70"
      fill={pale}
      stroke={shade}
      stroke-width="4"
    />
    <path
      d="M-14-268q14 6 28 0M-11-248q12 6 23 0M-8-228q9 5 18 0"
      fill="none"
      stroke={shade}
      stroke-width="3"
    />
  </g>
  <path d="M-38-328v5M38-328v5" stroke="white" stroke-width="34"/>
  <path class="pupils" d="M-38-324v2M38-324v2" stroke="#382a2e" stroke-width="16"/>
  <path d="M-58-352l28-10M58-352l-28-10" stroke="#6a7290" stroke-width="6"/>
  if is_disguised {
    <g transform="translate(8 -388) rotate(9)">
      <path
        d="M-56 4h112"
        stroke="#b5503f"
        stroke-width="16"
        stroke-dasharray="3 5"
        stroke-linecap="butt"
      />
      <path d="M-58 0l26-58h64l26 58z" fill="#f2c14e"/>
      <path d="M-28-2l12-54M0-2v-54M28-2l-12-54" stroke="#d9a032" stroke-width="3"/>
    </g>
  }
}
