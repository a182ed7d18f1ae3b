// The five actors, posed to suit the moment.
import ../broadcast
import ../cast { Role }
import ./actor { Actor, Mood, Pose, mood_for }
import ./blocking

live mood: Mood = match (broadcast.phase, broadcast.lit) {
  (:reaction, _) => :startled
  (:credits, _) => :merry
  (_, some(sign)) => mood_for(sign)
  else => :calm
}

// A costume changes when its actor takes the meaning up, and not while the crowd is still reacting.
live settled_count =
  broadcast.performance.lines.size - (if broadcast.phase == :reaction { 1 } else { 0 })

// The whole company lines up under the title, and again for the credits.
live on_stage: List<Role> = if broadcast.is_on_air {
  broadcast.performance.cue().on_stage
} else {
  Role.all
}

fn pose(role: Role) -> Pose {
  is_speaker = broadcast.is_on_air and role == broadcast.line.speech.speaker
  Pose {
    x: blocking.position(role, @on_stage),
    faces_left: blocking.faces_left(role, broadcast.line),
    mood: @mood,
    is_speaker,
    is_talking: is_speaker and broadcast.phase is :line | :cover,
  }
}

pub view Company() {
  for role in Role.all {
    <Actor
      role={role}
      pose={pose(role)}
      reputation={blocking.reputation(role, broadcast.performance.lines[..@settled_count])}
    />
  }
  if broadcast.is_on_air {
    <Boom x={blocking.position(broadcast.line.speech.speaker, @on_stage)}/>
  }
}

// The microphone follows whoever is speaking, and is forever getting into the picture.
view Boom(x: Int) {
  <g class="boom" style.translate="{x}px 0" style.transition="translate 0.7s ease-in-out">
    <path d="M0-900V22" stroke="#2b2420" stroke-width="3"/>
    <rect
      x="-9"
      y="18"
      width="18"
      height="32"
      rx="9"
      fill="#8d9496"
      stroke="#2b2420"
      stroke-width="2"
    />
    <path d="M-9 34h18M-9 40h18" stroke="#2b2420" stroke-width="1.5"/>
  </g>
}
