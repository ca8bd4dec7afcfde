// The belt, with the phrase printed on it. It's drawn from above, and then turned and foreshortened
// as a whole.
import math { tau }
import ../voice/phrase { Tile }
import ./floor { center_x, center_y, inner_radius, on_ring, outer_radius, squash }

const slats_per_lap = 144
const print_radius = 538.0
const wave_radius = 348.0
const wave_height = 105.0
const widest_letter = 56.0

// `laps` is how far round the hall the start of the phrase has been carried.
pub view Walkway(tiles: List<Tile>, peaks: List<F64>, laps: F64) {
  <ellipse
    class="kerb"
    cx={center_x}
    cy={center_y + 13.0}
    rx={outer_radius + 12.0}
    ry={(outer_radius + 12.0) * squash}
  />
  <g transform="translate({center_x} {center_y}) scale(1 {squash})">
    <circle class="rim" r={outer_radius + 12.0}/>
    <circle class="rubber" r={outer_radius}/>
    <g class="belt" transform="rotate({(-360.0 * laps).to_fixed(2)})">
      <path class="slats" d={spokes(slats_per_lap)}/>
      <Waveform peaks={peaks}/>
      <Print tiles={tiles}/>
    </g>
    <circle class="rim" r={inner_radius}/>
    <circle class="island" r={inner_radius - 12.0}/>
  </g>
}

// The sound itself is under everyone's feet.
view Waveform(peaks: List<F64>) {
  <path class="waveform" d="{edge(peaks, wave_height)}{edge(peaks, -wave_height)}"/>
}

fn edge(peaks: [F64], height: F64) -> Text {
  points = List.filled_by(peaks.size, i => {
    on_ring((F64(i) + 0.5) / F64(peaks.size), wave_radius + height * min(peaks[i], 0.8)).pair()
  })

  if points.is_empty() { "" } else { "M{points.join("L")}Z" }
}

view Print(tiles: List<Tile>) {
  <circle class="margin" r="500"/>
  <path class="seams" d={spokes(tiles.size)}/>
  <path class="start" d={spokes(1)}/>
  for i, tile in tiles key i {
    <Label text={tile.label()} index={i} count={tiles.size}/>
  }
}

// The letters are tall, as they are on a road, so that they look right from a low angle.
view Label(text: Text, index: Int, count: Int) {
  lap_length = tau * print_radius
  width = min(widest_letter, 0.8 * lap_length / F64(count) / F64(max(text.size, 1)))

  <g class="label">
    for i, letter in text.char_list() key i {
      from_middle = (F64(i) - F64(text.size - 1) / 2.0) * width / lap_length
      degrees = -360.0 * ((F64(index) + 0.5) / F64(count) + from_middle)
      <text transform="rotate({degrees.to_fixed(2)}) translate(0 {print_radius}) scale({(width / 40.0).to_fixed(2)} 1.7)">
        "{letter}"
      </text>
    }
  </g>
}

fn spokes(count: Size) -> Text {
  List
    .filled_by(count, i => {
      laps = F64(i) / F64(count)
      "M{on_ring(laps, inner_radius).pair()}L{on_ring(laps, outer_radius).pair()}"
    })
    .join("")
}
