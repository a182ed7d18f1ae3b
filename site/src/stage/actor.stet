// An actor, who is drawn facing right and mirrored to face left.
import ../cast { Role }
import ../signs { Sign }
import ./costumes { Body, Hair, HairBehind, Mark, skin, sleeve }

pub table Mood | brows: Str                       | mouth: Str {
  calm         | "M-19-16q6-4 12-1M7-17q6-3 12 1" | "M-8 21q8 5 16 0"
  startled     | "M-20-20q6-7 13-3M7-23q7-4 13 3" | "M-3 23a3 4 0 1 0 0-1Z"
  merry        | "M-19-18q6-6 12-2M7-20q6-4 12 2" | "M-12 18q12 16 24 0Z"
  wary         | "M-20-13l13 1M7-20q7-6 13 0"     | "M-7 24l14-3"
  proud        | "M-19-18q6-5 12-1M7-19q6-4 12 1" | "M-12 19q12 10 24 0"
  wistful      | "M-20-12q8 0 13-7M7-19q5 7 13 7" | "M-8 25q8-6 16 0"
  fierce       | "M-21-19l15 8M6-11l15-8"         | "M-10 23q12 3 21-6"
}

pub table mood_for(sign: Sign) -> Mood {
  :laugh   => :merry
  :gasp    => :wary
  :applaud => :proud
  :sigh    => :wistful
  :boo     => :fierce
}

pub data Pose { x: Int, faces_left: Bool, mood: Mood, is_speaker: Bool, is_talking: Bool }

pub view Actor(role: Role, pose: Pose, reputation: [Sign]) {
  <g
    class="actor actor-{role.name} mood-{pose.mood.name}"
    class.speaking={pose.is_speaker}
    class.talking={pose.is_talking}
    style.translate="{pose.x}px 384px"
  >
    <ellipse rx="52" ry="9" fill="#0003"/>
    <g class="figure" class.left={pose.faces_left}>
      <Body role={role}/>
      <Arm role={role} is_front={false}/>
      <g transform="translate(0 -196)">
        <g class="head">
          <HairBehind role={role}/>
          <ellipse rx="34" ry="39" fill={skin(role)}/>
          <Hair role={role}/>
          <Face role={role} pose={pose}/>
          for sign in reputation { <Mark sign={sign}/> }
        </g>
      </g>
      <Arm role={role} is_front={true}/>
    </g>
  </g>
}

view Arm(role: Role, is_front: Bool) {
  <g transform={if is_front { "translate(25 -152)" } else { "translate(-25 -152) scale(-1 1)" }}>
    <g class="arm" class.front={is_front}>
      <circle cx="11" cy="64" r="8" fill={skin(role)}/>
      <path d="M0 0q16 26 12 54" stroke={sleeve(role)}/>
    </g>
  </g>
}

view Face(role: Role, pose: Pose) {
  <g class="face">
    for x in [-21, 21] { <circle cx={x} cy="12" r="6.5" fill="#e65a4833"/> }
    <g class="eyes">
      for x in [-13, 13] {
        <ellipse class="white" cx={x} cy="-4" rx="7.5" ry="8.5"/>
        <ellipse cx={x} cy="-4" rx="3.2" ry="4.4" fill="#2b2420"/>
      }
    </g>
    if role is :walter | :vera {
      <path class="spectacles" d="M-3-4a10 10 0 1 0 0 1M3-4a10 10 0 1 1 0 1M-3-5h6"/>
    }
    <path class="stroke" d={pose.mood.brows}/>
    <path class="nose" d="M1 0q9 10-1 12"/>
    if pose.is_talking {
      <ellipse class="open-mouth" cy="23" rx="7.5" ry="6.5"/>
    } else {
      <path class="stroke mouth" d={pose.mood.mouth}/>
    }
  </g>
}
