// The whole picture: the terminal, the walkway and the people on it.
import ../rules/belt
import ../state/recorder
import ../state/studio
import ../state/transport
import ./people { People }
import ./terminal { Terminal }
import ./walkway { Walkway }

pub view Stage() {
  <div class="stage">
    <Terminal/>
    <svg
      class="action"
      viewBox="0 0 1200 570"
      role="img"
      aria-label="A looping walkway with the phrase printed on it"
    >
      <Walkway
        tiles={studio.printed.tiles}
        peaks={recorder.peaks}
        laps={belt.laps_round_hall(0.0, transport.now, studio.belt_steps)}
      />
      <People/>
    </svg>
  </div>
}
