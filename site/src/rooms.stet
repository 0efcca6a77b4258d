// The scenery. The parlor is 660 by 620, and each wing is 310 by 390.
import ./elephant { Elephant }

const timber: Literal = "#4a3238"
const tiles: Literal = "#8a3f4d"
const linen: Literal = "#fffaf0"

pub view Parlor(tons: Int) {
  <svg
    viewBox="0 0 660 620"
    role="img"
    aria-label={
      if tons == 0 { "A parlor with no elephant" } else { "A parlor with a {tons}-ton elephant" }
    }
  >
    <rect y="150" width="660" height="400" fill="#f0d9ae"/>
    <path d="M0 310h660" stroke="#e9cc99" stroke-width="320" stroke-dasharray="20 20"/>
    <rect y="462" width="660" height="80" fill="#c9946a"/>
    <path d="M14 504h640" stroke="#bd865d" stroke-width="48" stroke-dasharray="66 15"/>
    <path d="M0 462h660" stroke={linen} stroke-width="6"/>
    <ParlorWindow/>
    <FoundingPickle/>
    <Floor y={540} width={660} color="#96603f"/>
    <ellipse cx="330" cy="570" rx="290" ry="23" fill="#a8454f"/>
    <ellipse
      cx="330"
      cy="570"
      rx="268"
      ry="17"
      fill="none"
      stroke="#f2c14e"
      stroke-width="2"
      stroke-dasharray="8 6"
    />
    <path d="M4 150v450M656 150v450" stroke={timber} stroke-width="10"/>
    <path d="M4 400v198M656 400v198" stroke="#dcb88a" stroke-width="11"/>
    <g transform="translate(330 560)"><Elephant tons={tons}/></g>
    <g class="roof" class.lifted={tons > 5}>
      <path d="M490 110v-58h-6v-12h54v12h-6v58z" fill="#6d3540"/>
      <path d="M-18 150l110-76h476l110 76z" fill={tiles}/>
      <path d="M66 98h528M30 123h600" stroke="#77343f" stroke-width="4" stroke-dasharray="30 8"/>
      <path d="M-18 150h696" stroke={timber} stroke-width="12" stroke-linecap="round"/>
    </g>
  </svg>
}

view ParlorWindow() {
  <g transform="translate(52 188)">
    <rect width="104" height="120" fill="#35406b"/>
    <path d="M78 14a17 17 0 1 0 14 26a15 15 0 0 1-14-26" fill="#fbeab0"/>
    <path d="M0 0h104v120h-104zM52 0v120M0 60h104" fill="none" stroke={linen} stroke-width="5"/>
    <path d="M-14-8h44q0 56-30 80l6 58h-20zM118-8h-44q0 56 30 80l-6 58h20z" fill="#a8454f"/>
    <path d="M-20-8h144" stroke={timber} stroke-width="6" stroke-linecap="round"/>
  </g>
}

view FoundingPickle() {
  <g transform="translate(560 246)">
    <path d="M-24-46l24-26l24 26" fill="none" stroke={timber} stroke-width="2"/>
    <ellipse rx="43" ry="54" fill="#5b3b45" stroke="#d9a032" stroke-width="9"/>
    <path
      d="M4-22q-12 24 0 50"
      fill="none"
      stroke="#7fae4a"
      stroke-width="25"
      stroke-linecap="round"
    />
    <path
      d="M-5-8h.1M4 2h.1M-5 13h.1M6 24h.1"
      stroke="#557d2e"
      stroke-width="4"
      stroke-linecap="round"
    />
    <path d="M-8-29l-1-15l8 7l6-9l4 10l9-5l-3 15z" fill="#f2c14e"/>
  </g>
}

pub view Kitchen() {
  <svg viewBox="0 0 310 390" aria-hidden="true">
    <rect y="50" width="310" height="270" fill="#cfe0cb"/>
    <path d="M20 118h270" stroke="#96603f" stroke-width="6"/>
    for jar in 0..8 {
      <g transform="translate({30 + jar * 32} 85)">
        <rect
          width="24"
          height="30"
          rx="6"
          fill={if jar % 3 == 1 { "#c9a23d" } else { "#7fae4a" }}
        />
        <path d="M3-1h18" stroke={tiles} stroke-width="6"/>
        <path d="M4 16h16" stroke={linen} stroke-width="10"/>
      </g>
    }
    <rect y="236" width="310" height="76" fill="#8fb3a0"/>
    <path d="M122 276h180" stroke="#7da38f" stroke-width="50" stroke-dasharray="50 10"/>
    <path d="M0 236h310" stroke={linen} stroke-width="8"/>
    <rect x="20" y="228" width="88" height="84" rx="6" fill="#55505c"/>
    <rect x="34" y="256" width="60" height="40" rx="6" fill="#f0a04b"/>
    <path d="M42 228q-2-30 22-30q14 0 19 14l13-9l-9 25z" fill="#c8703f"/>
    <Floor y={310} width={310} color="#eadfc8"/>
    <path
      d="M0 320h310M31 340h279M0 360h310"
      stroke="#c48f78"
      stroke-width="20"
      stroke-dasharray="31 31"
    />
    <path d="M5 50v320" stroke={timber} stroke-width="10"/>
    <path d="M310 50v320" stroke={timber} stroke-width="6"/>
    <path d="M0 50l60-44h250v44z" fill={tiles}/>
    <path d="M0 52h310" stroke={timber} stroke-width="10"/>
  </svg>
}

pub view Porch() {
  <svg viewBox="0 0 310 390" aria-hidden="true">
    <rect y="50" width="304" height="270" fill="#66729f"/>
    <path d="M0 230q30-50 70-20q30-46 80-8q50-50 90-4q40-24 64 10v112h-304z" fill="#436866"/>
    <path d="M12 278h290" stroke="#ddd5cc" stroke-width="68" stroke-dasharray="7 17"/>
    <path d="M0 244h304M302 50v320" stroke="#efe7da" stroke-width="10"/>
    <path d="M0 66q75 44 150 0q75 44 150 0" fill="none" stroke={timber} stroke-width="2"/>
    for x in [35, 75, 115, 185, 225, 265] {
      y = if x % 75 == 0 { 95 } else { 89 }
      <circle cx={x} cy={y} r="15" fill="#fbeab0" opacity="0.2"/>
      <circle cx={x} cy={y} r="6" fill="#fbeab0"/>
    }
    <Floor y={310} width={310} color="#b08a68"/>
    <path d="M310 50l-60-44h-250v44z" fill={tiles}/>
    <path d="M0 52h310" stroke={timber} stroke-width="10"/>
  </svg>
}

// The family business, on the hill behind the house.
pub view Factory(is_sold: Bool) {
  <svg viewBox="0 0 310 240" aria-hidden="true">
    <path d="M0 240q130-84 310-36v36z" fill="#2c3758"/>
    <path d="M70 212v-62l40-22v22l40-22v22l40-22v22h24l4-76h16l4 76h12v62z" fill="#182036"/>
    <path
      d="M228 58h.1M244 42h4M268 30h10"
      stroke="#4a5680"
      stroke-width="18"
      stroke-linecap="round"
    />
    <path d="M86 194h150" stroke="#d9a032" stroke-width="11" stroke-dasharray="10 13"/>
    <text x="160" y="175" text-anchor="middle" font-size="19" fill="#a8d672">"PEMBERTON’S"</text>
    if is_sold {
      <g transform="translate(160 170) rotate(-10)">
        <rect x="-76" y="-23" width="152" height="44" fill="#c23b4b"/>
        <text y="9" text-anchor="middle" font-size="28" font-weight="bold" fill={linen}>
          "SOLD"
        </text>
      </g>
    }
  </svg>
}

view Floor(y: Int, width: Int, color: Literal) {
  <rect y={y} width={width} height="60" fill={color}/>
  <path d="M0 {y + 20}h{width}M0 {y + 40}h{width}" stroke={timber} opacity="0.2"/>
  <rect y={y + 58} width={width} height="22" fill={timber}/>
}
