// How each character is dressed. A body is drawn from between its feet, and a head from its middle.
import ../cast { Role }
import ../signs { Sign }

pub table skin(role: Role) -> Literal {
  :walter  => "#eeb594"
  :vera    => "#f0d2bb"
  :desmond => "#e0ac84"
  else     => "#f6c9a6"
}

pub table sleeve(role: Role) -> Literal {
  :edith   => "#35659f"
  :walter  => "#a9762a"
  :june    => "#d6493a"
  :desmond => "#44586b"
  :vera    => "#5b3568"
}

pub view Body(role: Role) {
  match role {
    :edith => {
      <Stockings/>
      <path d="M-27-160h54l-5 50 24 66h-92l24-66Z" fill="#3f74b5"/>
      <path d="M-13-146h26v36l17 56q-30 10-60 0l17-56Z" fill="#fff8e6"/>
      <path d="M-23-110h46" stroke="#fff8e6" stroke-width="5"/>
      <path d="M-9-88h18v9a9 9 0 0 1-18 0Z" fill="#e9b949"/>
    }
    :walter => {
      <Trousers color="#5d5147"/>
      <path d="M-30-160h60q20 50 6 88h-72q-14-38 6-88Z" fill="#c08a34"/>
      <path d="M-14-160h28L0-122Z" fill="#fff8e6"/>
      <path d="M-4-158h8l2 22-6 12-6-12Z" fill="#8f3b3b"/>
      for y in [-112, -98, -84] { <circle cy={y} r="3" fill="#6b4632"/> }
    }
    :june => {
      <Stockings/>
      <path d="M-24-160h48l-9 48q34 22 40 62-55 14-110 0 6-40 40-62Z" fill="#e65a48"/>
      <path d="M-17-112h34" stroke="#2b2420" stroke-width="7"/>
      <path d="M-17-160q4 18 17 4 13 14 17-4Z" fill="#fff8e6"/>
      <path
        class="dots"
        d="M-32-64h0M-10-58h0M14-60h0M36-64h0M-20-84h0M2-80h0M24-84h0M-6-98h0M10-132h0M-10-132h0"
      />
    }
    :desmond => {
      <Trousers color="#3a4b5c"/>
      <path d="M-26-160h52l3 84h-58Z" fill="#52687d"/>
      <path d="M-13-160h26L0-112Z" fill="#fff8e6"/>
      <path d="m-12-158 24 12v-12l-24 12Z" fill="#d9a030"/>
      <path d="M0-112v36M-22-16h16M6-16h16" stroke="#c9ced1" stroke-width="2"/>
    }
    :vera => {
      <Stockings/>
      <path d="M-29-160h58q14 40 10 132h-78q-4-92 10-132Z" fill="#6f437e"/>
      <path
        d="M-30-158q30 34 60 0"
        fill="none"
        stroke="#b98862"
        stroke-width="15"
        stroke-linecap="round"
      />
      for y in [-118, -98, -78] { <circle cy={y} r="3.5" fill="#e8b64c"/> }
    }
  }
}

view Trousers(color: Literal) {
  <path d="M-27-80h54L22-6H6L0-60-6-6h-16Z" fill={color}/>
  <path d="M-5 0h-28q0-10 12-10h16ZM5 0h28q0-10-12-10H5Z" fill="#2b2420"/>
}

view Stockings() {
  <path d="M-11-52v46M11-52v46" stroke="#d9a583" stroke-width="10"/>
  <path d="M-5 0h-22q2-9 11-9h11ZM5 0h22q-2-9-11-9H5Z" fill="#2b2420"/>
}

pub view HairBehind(role: Role) {
  match role {
    :edith => <path d="M-30 26c-26-6-20-30-14-36-8-52 96-52 88 0 6 6 12 30-14 36Z" fill="#8a4a2b"/>
    :walter => <path d="M-30 6q-16-14-2-28h64q14 14-2 28Z" fill="#9a948c"/>
    :june => <path d="M-14-36c-30-26-50 6-40 34 4 14-2 22-8 26 34 4 36-28 34-44Z" fill="#e9b949"/>
    :desmond => for x in [-36, 36] {
      <ellipse cx={x} cy="2" rx="9" ry="11" fill={skin(role)}/>
    }
    :vera => <path d="M-30 14q-20-16-6-42h72q14 26-6 42Z" fill="#cfcad6"/>
  }
}

pub view Hair(role: Role) {
  match role {
    :edith => <path d="M-36-6q-2-38 36-38T36-6Q30-26 14-26-14-18-22-26-32-20-36-6Z" fill="#8a4a2b"/>
    :walter => <path
      d="M-22-28q18-16 42-2M-16-34q16-10 32 0"
      fill="none"
      stroke="#9a948c"
      stroke-width="2"
    />
    :june => {
      <path d="M-35-2q-6-40 35-40T35-8Q24-16 20-28-6-16-28-22Z" fill="#e9b949"/>
      <path d="m-24-36-14-10-2 18 26-18 2 16Z" fill="#d6493a"/>
    }
    :desmond => <path
      d="M-34-8q-6-32 22-34 30-16 48-6-6 4-4 12 4 10 1 26-4-14-10-18-26 6-48 2Z"
      fill="#2f2622"
    />
    :vera => {
      <path d="M-30-28q0-28 30-28t30 28Z" fill="#6f437e"/>
      <ellipse cy="-28" rx="45" ry="7" fill="#5b3568"/>
      <path d="M-16-36q-26-16-22-46 22 16 22 46Z" fill="#2f8b7c"/>
    }
  }
}

// What an actor wears once the audience has decided what they are. It moves with their head.
pub view Mark(sign: Sign) {
  <g class="mark mark-{sign.name}">
    match sign {
      :laugh => {
        <path d="M-4-38 22-84l8 54Z" fill="#ffd04d"/>
        <path d="m5-53 22 6M13-68l12 3" stroke="#e65a48" stroke-width="4"/>
        <circle cx="22" cy="-85" r="5" fill="#e65a48"/>
      }
      :gasp => <path
        transform="translate(4 0)"
        d="M-30-12h60v4h-4q0 15-12 15T2-7h-4Q-2 7-14 7T-26-8h-4Z"
        fill="#1c1a1f"
        opacity="0.86"
      />
      :applaud => {
        <path d="m-22 66-5 22 7-4 4 7 3-23 6 22 3-7 7 3-8-20Z" fill="#a3266a"/>
        <circle cx="-16" cy="62" r="9" fill="#ffd666" stroke="#ff9ecb" stroke-width="5"/>
      }
      :sigh => {
        <path class="rain" d="M-44-74v26M-32-74v20M-20-74v22"/>
        <path d="M-50-72a9 9 0 0 1 2-18 13 13 0 0 1 24-3 11 11 0 0 1 8 21Z" fill="#66739e"/>
      }
      :boo => <path
        transform="translate(5 0)"
        d="M0 11q-10-5-18 2-9 5-10-5-5 14 10 13Q-6 20 0 16q6 4 18 5 15 1 10-13-1 10-10 5-8-7-18-2Z"
        fill="#1c1a1f"
      />
    }
  </g>
}
