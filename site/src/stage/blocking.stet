// Where the actors stand, and what the audience has made of them.
import ../cast { Role }
import ../show { Line }
import ../signs { Sign }

pub const center = 360

// The actors keep this order from left to right, so that nobody walks through anybody else.
const order: List<Role> = [:vera, :walter, :edith, :june, :desmond]

// Those on the stage spread out evenly. The others wait in the nearer wing.
pub fn position(role: Role, on_stage: [Role]) -> Int {
  present = order.filter(other => on_stage.has(other))
  place = present.find(role) else {
    return if role is :vera | :walter | :edith { center - 700 } else { center + 700 }
  }

  gap = min(210, 660 / present.size)
  center + (2 * place - (present.size - 1)) * gap / 2
}

// The speaker looks at the listener, and everyone else looks at the speaker.
pub fn faces_left(role: Role, line: Line) -> Bool {
  target = if role == line.speech.speaker { line.speech.listener } else { line.speech.speaker }
  (order.find(target) else 0) < (order.find(role) else 0)
}

// The signs that this actor's lines have had. Each adds something to their costume.
pub fn reputation(role: Role, lines: [Line]) -> List<Sign> {
  claim every sign: Sign {
    result.has(sign) == any line in lines {
      line.speech.speaker == role and (line.meaning?.sign else line.later?.sign) == sign
    }
  }

  Sign.all.filter(sign => lines.any(line => line.speech.speaker == role and line.sign() == sign))
}

expect Role.all.map(role => position(role, [:edith, :walter])) == [465, 255, 1060, 1060, -340]
expect Role.all.map(role => position(role, Role.all)) == [360, 228, 492, 624, 96]
