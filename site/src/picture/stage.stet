// The whole picture: the terminal, the walkway and the people on it.
import icons { Icon }
import ../rules/belt
import ../state/performer
import ../state/recorder
import ../state/studio
import ../state/transport
import ../state/walkers
import ./floor { center_x, center_y, inner_radius, squash }
import ./people { People }
import ./terminal { Terminal }
import ./walkway { Walkway }

pub view Stage() {
  <div class="stage">
    <Terminal/>
    <svg
      class="action"
      viewBox="0 0 1200 570"
      role="img"
      aria-label="A looping walkway with the phrase printed on it"
    >
      <Walkway
        tiles={studio.printed.tiles}
        peaks={recorder.peaks}
        laps={belt.laps_round_hall(0.0, transport.now, studio.belt_steps)}
      />
      <Reunion/>
      <People/>
    </svg>
    if transport.is_waiting_to_start {
      <button class="primary invitation" on.click={performer.play_or_pause()}>
        <Icon name={icons.volume_2}/>"Start the walkway"
      </button>
    }
  </div>
}

// The floor in the middle lights up while everyone is in step.
view Reunion() {
  <g
    class="reunion"
    class.lit={walkers.are_all_in_step and not transport.is_waiting_to_start}
    transform="translate({center_x} {center_y}) scale(1 {squash})"
  >
    <circle r={inner_radius - 6.0}/>
    <text transform="scale(1 2.2)" y="16">"IN STEP"</text>
  </g>
}
