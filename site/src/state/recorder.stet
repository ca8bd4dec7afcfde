// Keeps the tape up to date with the phrase.
import worker
import ../voice/recording { Tape }
import ./studio

const peaks_per_tile = 36

pub var tape: Tape? = none

// This counts the tapes that have been made, so that nobody has to compare two.
pub var takes = 0

// The outline of the tape's waveform.
pub var peaks: List<F64> = []

live wanted = studio.piece.recording()

task record {
  restart on @wanted

  // Typing or dragging changes the phrase many times a second.
  await sleep(150ms)
  script = @wanted
  made = await worker.run(() => script.tape()) else script.tape()
  @peaks = made.peaks(script.tiles.size * peaks_per_tile)
  @tape = made
  @takes += 1
}
