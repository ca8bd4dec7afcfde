// Keeps the tape up to date with the phrase.
import worker
import ../voice/recording { Tape }
import ../voice/signal { sample_rate }
import ./studio

const peaks_per_tile = 36

pub var tape: Tape? = none

// This counts the tapes that have been made, so that nobody has to compare two.
pub var takes = 0

// The outline of the tape's waveform.
pub var peaks: List<F64> = []

// The pace of the tape that's sounding. It trails the song's tempo until a new tape has been made.
pub live beats_a_second =
  F64(sample_rate) / F64(@tape?.beat_samples else recording.beat_samples(studio.piece.tempo))

live wanted = studio.piece.recording()

task record {
  restart on @wanted

  // Typing or dragging changes the phrase many times a second.
  await sleep(150ms)
  script = @wanted
  made = await worker.run(() => script.tape()) else script.tape()
  @peaks = made.peaks(script.tiles.size * peaks_per_tile)
  @tape = made
  @takes += 1
}
