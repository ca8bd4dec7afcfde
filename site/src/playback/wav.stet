// Performs a song into a WAV file.
import ../rules/song { Song }
import ../voice/signal { sample_rate }
import ./player { Player, parts_of }

pub const rounds = 2
const channels = 2
const bytes_per_sample = 2
const block_frames = 128

// Everyone stops as the last round ends, and the echo is given a second to die away.
pub fn wav_of(piece: Song) -> List<u8> {
  tape = piece.recording().tape()
  frames = rounds * piece.beats * tape.beat_samples
  var band = Player(), data = List<u8>()
  band.load(tape)
  band.cast(parts_of(piece))
  band.set_playing(true)
  add_frames(edit data, edit band, frames)
  band.set_playing(false)
  add_frames(edit data, edit band, sample_rate)
  header(data.size) + data
}

fn add_frames(edit data: List<u8>, edit band: Player, frames: Int) {
  for start in 0..frames by block_frames {
    var block = List.filled(channels * min(block_frames, frames - start), F32(0.0))
    band.fill(edit block)
    for sample in block {
      data.put_le16(u16.wrap((F64(sample) * 32_767.0).round().to_int_clamped(-32_767, 32_767)))
    }
  }
}

fn header(data_size: Size) -> List<u8> {
  var bytes = List<u8>()
  bytes.extend("RIFF")
  bytes.put_le32(u32(36 + data_size))
  bytes.extend("WAVEfmt ")
  bytes.put_le32(16)  // This is the size of the six fields that follow.
  bytes.put_le16(1)   // The samples are plain integers.
  bytes.put_le16(channels)
  bytes.put_le32(sample_rate)
  bytes.put_le32(sample_rate * channels * bytes_per_sample)
  bytes.put_le16(channels * bytes_per_sample)
  bytes.put_le16(8 * bytes_per_sample)
  bytes.extend("data")
  bytes.put_le32(u32(data_size))
  bytes
}
