// The relatives from head to toe. Each stands on (0, 0).
import ./faces { Face, Mood }
import ./family { Person }

table head_height(person: Person) -> Int {
  :pip  => 94
  :gran => 116
  else  => 134
}

pub view Figure(person: Person, mood: Mood, has_glass: Bool = false) {
  <svg viewBox="-50 {-head_height(person) - 40} 100 {head_height(person) + 46}" aria-hidden="true">
    <ellipse rx="34" ry="6" fill="#2a1a1a" opacity="0.25"/>
    <g stroke-linecap="round" stroke-linejoin="round">
      <Outfit person={person} has_glass={has_glass}/>
    </g>
    <g transform="translate(0 {-head_height(person)})">
      <g class="head {mood.name}">
        <Face person={person} mood={mood}/>
        if mood == :uneasy {
          <path class="sweat" d="M20-17q7 10 0 11q-7-1 0-11" fill="#8fd3f4"/>
        }
      </g>
      if has_glass { <RaisedGlass/> }
    </g>
  </svg>
}

view Outfit(person: Person, has_glass: Bool) {
  match person {
    :walter => {
      <Legs color="#4b4550" width={15}/>
      <path d="M-20-110h40q22 30 14 66h-68q-8-36 14-66" fill="var(--color)"/>
      <path d="M-11-110h22l-11 40z" fill="#fffaf0"/>
      <path d="M0-107l4 6l-1 22l-3 6l-3-6l-1-22z" fill="#6b9a3c"/>
      <Arms left="M-26-94q-10 24 8 30" right="M26-94q10 24-8 30" has_glass={has_glass}/>
    }
    :june => {
      <Legs color="#b97c56" width={8}/>
      <path d="M-16-110h32q14 4 8 38l10 46q-34 8-68 0l10-46q-6-34 8-38" fill="var(--color)"/>
      <path d="M-11-96h22v22l9 38q-20 6-40 0l9-38z" fill="#fffaf0"/>
      <Arms left="M-22-100q-12 26 12 30" right="M22-100q12 26-12 30" has_glass={has_glass}/>
    }
    :gran => {
      <Legs color="#cbb8ae" width={8}/>
      <path d="M-18-92h36q14 30 14 80q-32 7-64 0q0-50 14-80" fill="var(--color)"/>
      <Arms left="M-22-76q-8 20 10 24" right="M22-76q6 16 14 18" has_glass={has_glass}/>
      <path d="M-18-94h36l11 20l-29 20l-29-20z" fill="#d9c8e8"/>
      <circle cy="-80" r="4" fill="#f2c14e"/>
      <path d="M41 0v-52q0-8-9-6" fill="none" stroke="#5a3626" stroke-width="4"/>
    }
    :felix => {
      <Legs color="#3d5560" width={11}/>
      <path d="M-16-110h32q10 4 7 60h-46q-3-56 7-60" fill="var(--color)"/>
      <path d="M-21-80l7-7l7 7l7-7l7 7l7-7l7 7" fill="none" stroke="#fffaf0" stroke-width="3"/>
      <path d="M-10-110l20 11v-11l-20 11z" fill="#3d5560"/>
      <Arms left="M-21-102q-18 26-1 46" right="M21-102q18 26 1 46" has_glass={has_glass}/>
    }
    :vivian => {
      <Legs color="#f2c6a0" width={7}/>
      <path
        d="M-17-110h34q6 20-2 38q10 22 1 42l12 20h-56l12-20q-9-20 1-42q-8-18-2-38"
        fill="var(--color)"
      />
      <Arms left="M-19-102l-16 20l18 12" right="M19-102l16 20l-18 12" has_glass={has_glass}/>
      <path
        d="M-21-104q20 14 40 0q-6 22-3 48"
        fill="none"
        stroke="#fffaf0"
        stroke-width="13"
        stroke-dasharray="0 7"
      />
    }
    :pip => {
      <Legs color="#fffaf0" width={8}/>
      <path d="M-12-70h24l17 46q-29 8-58 0z" fill="var(--color)"/>
      <path d="M-14-32h.1M2-38h.1M16-31h.1M-5-50h.1M7-56h.1" stroke="#fffaf0" stroke-width="5"/>
      <Arms left="M-14-62l-13 16" right="M14-62l13 16" has_glass={has_glass}/>
    }
  }
}

view Legs(color: Literal, width: Int) {
  <path d="M-10-50v42M10-50v42" stroke={color} stroke-width={width}/>
  <path d="M-18-3h10M18-3h-10" stroke="#382a2e" stroke-width="8"/>
}

// An arm that holds a glass is drawn with the glass instead.
view Arms(left: Literal, right: Literal, has_glass: Bool) {
  <g class="arms" fill="none" stroke-width="10">
    <path d={left}/>
    if not has_glass { <path d={right}/> }
  </g>
}

view RaisedGlass() {
  <g class="glass" stroke-linecap="round">
    <path class="arms" d="M20 32q20 14 21-20" fill="none" stroke-width="10"/>
    <path
      d="M41 6v-18m-11-14h22q0 14-11 14t-11-14"
      fill="#f2c14e"
      stroke="#8a5a22"
      stroke-width="2"
    />
  </g>
}
