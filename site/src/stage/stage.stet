// The picture of the stage, and the cards that are held up in front of it.
import ../broadcast
import ../play/saturday
import ../script { Scene }
import ./company { Company }
import ./sets { Scenery }

pub view Stage() {
  live cue = broadcast.performance.cue()

  <div class="stage">
    <svg
      viewBox="0 0 720 400"
      preserveAspectRatio="xMidYMax meet"
      role="img"
      aria-label={@cue.scene.title}
    >
      <Scenery scene={@cue.scene}/>
      <Company/>
    </svg>
    <div
      class="wash tint-{broadcast.lit?.name else "none"}"
      class.on={broadcast.lit is not none}
    ></div>
    match broadcast.phase {
      :titles => <TitleCard/>
      :scene_card => <SceneCard scene={@cue.scene}/>
      :credits => <div class="title-card"><h2>"The End"</h2></div>
      else => {}
    }
  </div>
}

view TitleCard() {
  <div class="title-card">
    <p class="presents">"Live from Studio B, 1957"</p>
    <h2>{saturday.title}</h2>
  </div>
}

view SceneCard(scene: Scene) {
  <div class="scene-card">
    <p class="presents">"Scene {scene.number}"</p>
    <h2>{scene.title}</h2>
  </div>
}
