// The relatives' heads. Each is drawn around (0, 0), and is about 50 wide.
import ./family { Person }

const ink: Literal = "#382a2e"

pub table Mood | mouth: Literal             | brows: Literal {
  carefree     | "M-7 12q7 7 14 0"          | "M-14-9q4-3 8-1M14-9q-4-3-8-1"
  uneasy       | "M-7 15q2-3 5 0t5 0t4 0"   | "M-14-8l8-4M14-8l-8-4"
  resolved     | "M-6 14q7 3 12-2"          | "M-14-11l8 1M14-11l-8 1"
  speaking     | "M-6 12h12q-1 8-6 8t-6-8z" | "M-14-11q4-3 8-1M14-11q-4-3-8-1"
  shocked      | "M0 11a4 5 0 1 0 .1 0z"    | "M-14-12q4-5 8-2M14-12q-4-5-8-2"
  cross        | "M-7 17q7-7 14 0"          | "M-14-12l9 5M14-12l-9 5"
}

table skin(person: Person) -> Literal {
  :june => "#b97c56"
  :pip  => "#d9a077"
  :gran => "#f6d9c4"
  else  => "#f2c6a0"
}

pub view Face(person: Person, mood: Mood = :carefree) {
  <g stroke-linecap="round" stroke-linejoin="round">
    <BackHair person={person}/>
    <ellipse rx="27" ry="6" cy="2" fill={skin(person)}/>
    <ellipse rx="23" ry="26" fill={skin(person)}/>
    <path d="M-15 9h.1M15 9h.1" stroke="#e2685f" stroke-width="9" opacity="0.3"/>
    <path d="M-9-2v1M9-2v1" stroke={ink} stroke-width="4.6"/>
    <path d="M0 1q4 5-1 6" fill="none" stroke={ink} stroke-width="1.4" opacity="0.45"/>
    <path d={mood.brows} fill="none" stroke={ink} stroke-width="1.8"/>
    <path
      d={mood.mouth}
      fill={if mood is :speaking | :shocked { "#7a2733" } else { "none" }}
      stroke={if person == :vivian { "#b3202f" } else { ink }}
      stroke-width="2"
    />
    <Trimmings person={person}/>
  </g>
}

// A face in a small colored circle, to put beside a name.
pub view Cameo(person: Person) {
  <svg class="cameo of-{person.name}" viewBox="-38 -42 76 76" aria-hidden="true">
    <Face person={person}/>
  </svg>
}

view BackHair(person: Person) {
  match person {
    :walter => <ellipse rx="28" ry="13" cy="-8" fill="#7d7470"/>
    :june => <path
      d="M-24 16a12 12 0 0 1-6-20a14 14 0 0 1 10-22a16 14 0 0 1 20-7a16 14 0 0 1 20 7a14 14 0 0 1 10 22a12 12 0 0 1-6 20z"
      fill="#33221f"
    />
    :gran => <path
      d="M-27 2q-4-27 17-30a12 11 0 1 1 20 0q21 3 17 30z"
      fill="#f4f2f7"
      stroke="#b9b3c6"
    />
    :felix => <ellipse rx="25" ry="19" cy="-11" fill="#b4502a"/>
    :vivian => <path d="M-30 20q-6-52 30-52t30 52z" fill="#211c2b"/>
    :pip => <path d="M-29-16h.1M29-16h.1" stroke="#5a3626" stroke-width="22"/>
  }
}

view Trimmings(person: Person) {
  match person {
    :walter => {
      <path d="M0 7q-10-3-15 6q9 2 15-3q6 5 15 3q-5-9-15-6" fill="#6d6460"/>
      <path d="M-11-22q10-9 22-2M-8-19q8-6 17-1" fill="none" stroke="#7d7470" stroke-width="1.5"/>
    }
    :june => {
      <path d="M-24-6q0-23 24-23t24 23q-10-7-14-14q-16 9-34 14" fill="#33221f"/>
      <path d="M-25 11h.1M25 11h.1" stroke="#f2c14e" stroke-width="6"/>
    }
    :gran => {
      <path d="M-24-4q0-24 24-24t24 24q-8-14-24-16q-16 2-24 16" fill="#f4f2f7"/>
      <path
        d="M-2-1a7 7 0 1 0 0 .1M2-1a7 7 0 1 1 0 .1M-2-2h4"
        fill="none"
        stroke="#85609f"
        stroke-width="1.6"
      />
    }
    :felix => <path d="M-23-9q-4-22 16-24q14-1 26-7q10 16-8 22q-14 3-26 0z" fill="#b4502a"/>
    :vivian => {
      <path d="M-25-13q4-18 25-18t25 18z" fill="#211c2b"/>
      <path d="M-25-17q25-7 50 0" fill="none" stroke="#f2c14e" stroke-width="4"/>
      <path d="M17-19q-6-22 14-29q4 18-14 29" fill="#e9606c"/>
    }
    :pip => {
      <path d="M-24-5q0-24 24-24t24 24q-12-6-24-17q-12 11-24 17" fill="#5a3626"/>
      <path d="M-22-21h.1M22-21h.1" stroke="#f2c14e" stroke-width="8"/>
    }
  }
}
