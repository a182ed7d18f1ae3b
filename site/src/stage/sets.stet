// The three painted sets. The middle 720 by 400 units always show, and a wider or taller window
// sees further out.
import ../script { Scene }

pub view Scenery(scene: Scene) {
  match scene {
    :kitchen => <Kitchen/>
    :garden => <Garden/>
    :parlour => <Parlour/>
  }
}

view Band(top: Int, height: Int, fill: Literal) {
  <rect x="-900" y={top} width="2520" height={height} fill={fill}/>
}

view Kitchen() {
  <g class="set-kitchen">
    <pattern id="tiles" width="30" height="22" patternUnits="userSpaceOnUse">
      <rect width="30" height="22" fill="#f3ead2" stroke="#d9ceb0"/>
    </pattern>
    <pattern id="lino" width="96" height="36" patternUnits="userSpaceOnUse">
      <rect width="96" height="36" fill="#e6d9b8"/>
      <path d="M0 18 48 0 96 18 48 36Z" fill="#b5533c"/>
    </pattern>
    <Band top={-900} height={1230} fill="#9cc7b2"/>
    <rect x="-900" y="220" width="2520" height="110" fill="url(#tiles)"/>
    <rect x="-900" y="330" width="2520" height="90" fill="url(#lino)"/>
    <Band top={214} height={7} fill="#4f8a78"/>
    <Band top={322} height={9} fill="#4f8a78"/>
    <KitchenWindow/>
    <KitchenShelf/>
    <Clock/>
    <Refrigerator/>
    <Cooker/>
  </g>
}

view KitchenWindow() {
  <g transform="translate(360 40)">
    <rect x="-74" width="148" height="140" fill="#cdeaf0" stroke="#fff8e6" stroke-width="8"/>
    <path d="M-70 136v-26q70-22 140 0v26Z" fill="#86b36a"/>
    <path d="M6 118v-26l17-13 17 13v26Z" fill="#8a5c3b"/>
    <path d="M0 0v140M-74 66h148" stroke="#fff8e6" stroke-width="5"/>
    <path d="M-88-8h56q-4 70-40 92l6 66h-22ZM88-8H32q4 70 40 92l-6 66h22Z" fill="#e9b949"/>
    <rect x="-94" y="-16" width="188" height="18" rx="4" fill="#d9a030"/>
  </g>
}

view KitchenShelf() {
  <g transform="translate(90 96)">
    <rect width="140" height="7" rx="2" fill="#8a5c3b"/>
    for x in [24, 66] {
      <circle cx={x} cy="-19" r="16" fill="#fff8e6" stroke="#4d7fb3" stroke-width="5"/>
    }
    <path
      d="M98 0v-24l5-12v-7h9v7l5 12V0Z"
      fill="#ffffff66"
      stroke="#fff"
      stroke-width="2"
      stroke-linejoin="round"
    />
  </g>
}

view Clock() {
  <g transform="translate(560 70)" stroke="#2b2420" stroke-linecap="round">
    <circle r="27" fill="#fff8e6" stroke="#b5533c" stroke-width="7"/>
    <path d="M0 0-9-16M0 0l-12 5" stroke-width="3"/>
  </g>
}

view Refrigerator() {
  <g transform="translate(-70 140)">
    <rect x="8" y="196" width="94" height="10" fill="#4a423a"/>
    <rect width="110" height="200" rx="24" fill="#fff8e6" stroke="#d9ceb0" stroke-width="3"/>
    <path d="M0 66h110" stroke="#d9ceb0" stroke-width="3"/>
    <path d="M92 34v20M92 80v36" stroke="#8d9496" stroke-width="6" stroke-linecap="round"/>
  </g>
}

view Cooker() {
  <g transform="translate(680 236)">
    <rect width="120" height="108" rx="8" fill="#fff8e6" stroke="#d9ceb0" stroke-width="3"/>
    <rect x="16" y="36" width="88" height="54" rx="6" fill="#4a5558"/>
    for x in [24, 48, 72, 96] { <circle cx={x} cy="18" r="5" fill="#b5533c"/> }
    <path d="M28 0q-2-36 26-36T80 0ZM30-12 12-32l7-3 16 12Z" fill="#c8452f"/>
    <path d="M38-30q16-30 32 0" fill="none" stroke="#2b2420" stroke-width="4"/>
  </g>
}

view Garden() {
  <g class="set-garden">
    <pattern id="bricks" width="48" height="32" patternUnits="userSpaceOnUse">
      <rect width="48" height="32" fill="#c47a5a"/>
      <path d="M0 0h48M0 16h48M12 0v16M36 16v16" stroke="#e0b79a" stroke-width="2"/>
    </pattern>
    <Band top={-900} height={1230} fill="#a9d8e6"/>
    <path d="M640-900V30" stroke="#5b6b70" stroke-width="1"/>
    <circle cx="640" cy="58" r="32" fill="#ffd666"/>
    <Cloud x={190} y={62}/>
    <Cloud x={470} y={44}/>
    <Cloud x={830} y={84}/>
    for x in [-260, -110, 250, 500, 790, 960] {
      <path d="M{x} 220c-70 0-70-70-28-76 0-50 76-50 78-6 52-4 56 82 0 82Z" fill="#6fa56b"/>
    }
    <rect x="-900" y="206" width="2520" height="124" fill="url(#bricks)"/>
    <Band top={198} height={10} fill="#e0b79a"/>
    <Band top={326} height={94} fill="#79ab55"/>
    <Shed/>
    <Cat/>
    <Marrow/>
  </g>
}

// The budget didn't run to hiding the wires.
view Cloud(x: Int, y: Int) {
  <g transform="translate({x} {y})">
    <path d="M-28-900V0M28-900V0" stroke="#5b6b70" stroke-width="1"/>
    <path
      d="M-48 16a17 17 0 0 1 4-33 26 26 0 0 1 48-8 21 21 0 0 1 33 12 15 15 0 0 1 9 29Z"
      fill="#fff"
    />
  </g>
}

view Shed() {
  <g transform="translate(-70 156)">
    <path d="M0 186V24L80-24l80 48v162Z" fill="#8a5c3b"/>
    <path d="M26 10v176M53-6v192M107-6v192M134 10v176" stroke="#744b2e" stroke-width="2"/>
    <path d="M-12 30 80-28l92 58" fill="none" stroke="#4a423a" stroke-width="11"/>
    <rect x="62" y="52" width="70" height="134" fill="#4f8a78"/>
    <circle cx="97" cy="84" r="14" fill="#ffe9a8" stroke="#fff8e6" stroke-width="3"/>
    <circle cx="122" cy="126" r="3.5" fill="#2b2420"/>
  </g>
}

view Cat() {
  <g transform="translate(684 198)" fill="#33302f">
    <path d="M-16 0q-6-30 8-38l-5-24 11 8h9l11-8-4 24Q26-28 18 0Z"/>
    <path
      d="M14-3q24 4 14 34"
      fill="none"
      stroke="#33302f"
      stroke-width="6"
      stroke-linecap="round"
    />
    <path d="M-5-46h4M6-46h4" stroke="#ffd666" stroke-width="3" stroke-linecap="round"/>
  </g>
}

view Marrow() {
  <g transform="translate(706 338)">
    <ellipse cy="14" rx="92" ry="13" fill="#5d4230"/>
    <ellipse cy="-8" rx="72" ry="27" fill="#35703f"/>
    <path
      d="M-66-14q66-24 132 0M-70-5h140M-62 4q62 14 124 0"
      fill="none"
      stroke="#b8d178"
      stroke-width="3"
    />
    <path
      d="M70-10q16-4 14-22"
      fill="none"
      stroke="#35703f"
      stroke-width="6"
      stroke-linecap="round"
    />
  </g>
}

view Parlour() {
  <g class="set-parlour">
    <pattern id="wallpaper" width="44" height="52" patternUnits="userSpaceOnUse">
      <rect width="44" height="52" fill="#c99a72"/>
      <path d="M0 0v52" stroke="#b98862" stroke-width="12"/>
      <path d="m25 16 5 9-5 9-5-9Z" fill="#e3bd92"/>
    </pattern>
    <rect x="-900" y="-900" width="2520" height="1230" fill="url(#wallpaper)"/>
    <Band top={330} height={90} fill="#6b4632"/>
    <Band top={318} height={13} fill="#f0dfbd"/>
    <ellipse cx="360" cy="376" rx="350" ry="32" fill="#8f3b3b" stroke="#d9a030" stroke-width="3"/>
    <Fireplace/>
    <Photograph/>
    <NightWindow/>
    <Wireless/>
    for i in 0..3 {
      <path
        transform="translate({530 + i * 52} {92 - i * 22}) scale({1.0 - F64(i) * 0.15})"
        d="M-24 6q12-2 16-6l-8-24L6-4l10-6q6-5 10 0l8 2-9 3Q8 18-24 6Z"
        fill="#2f6b62"
      />
    }
  </g>
}

view Fireplace() {
  <g transform="translate(360 196)">
    <rect x="-86" width="172" height="136" fill="#f0dfbd"/>
    <rect x="-100" y="-10" width="200" height="13" rx="3" fill="#6b4632"/>
    <path d="M-48 136V70a48 40 0 0 1 96 0v66Z" fill="#2b2420"/>
    <path
      d="M-32 136q-8-24 8-40 2 14 10 14Q-16 86 4 72q0 22 12 30 8-4 8-12 18 22 8 46Z"
      fill="#f08a3c"
    />
    <path d="M-14 136q-4-16 14-32 18 16 14 32Z" fill="#ffd666"/>
  </g>
}

view Photograph() {
  <g transform="translate(360 30) rotate(-2)">
    <rect x="-56" width="112" height="72" fill="#e8dcc0" stroke="#6b4632" stroke-width="8"/>
    <path d="M-52 44q13-7 26 0t26 0 26 0 26 0v24H-52Z" fill="#b3a284"/>
    for x in [-24, -2, 20] {
      <path d="M{x} 38a6 6 0 1 1 1 0l7 24h-15Z" fill="#6e5c48"/>
    }
  </g>
}

view NightWindow() {
  <g transform="translate(10 50)">
    <rect x="-56" width="112" height="160" fill="#27325c" stroke="#f0dfbd" stroke-width="7"/>
    <path d="M26 22a19 19 0 1 0 14 30 16 16 0 0 1-14-30Z" fill="#fff3c4"/>
    <path d="M0 0v160M-56 80h112" stroke="#f0dfbd" stroke-width="4"/>
    <path d="M-78-14h44q0 110-22 150l8 110h-30ZM78-14H34q0 110 22 150l-8 110h30Z" fill="#8f3b3b"/>
  </g>
}

view Wireless() {
  <g transform="translate(716 262)">
    <path
      d="M-56 4h112M-42 4l-10 80M42 4l10 80"
      stroke="#4b2f20"
      stroke-width="8"
      stroke-linecap="round"
    />
    <path d="M-38 0v-44a38 38 0 0 1 76 0V0Z" fill="#7a4526"/>
    <path d="M-25-30v-14a25 25 0 0 1 50 0v14Z" fill="#e3c98f"/>
    <path d="M-10-68v38M10-68v38" stroke="#7a4526" stroke-width="4"/>
    for x in [-22, 0, 22] { <circle cx={x} cy="-15" r="5" fill="#ffd666"/> }
  </g>
}
