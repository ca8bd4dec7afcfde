// A little of a terminal's echo, from four delays that feed each other.
import ./playhead { settled }

// These lengths, in samples, have no common factor, so the echoes don't pile up into a note.
const delay_lengths = [1117, 1453, 1811, 2203]
const feedback = 0.66
const brightness = 0.45

type Delay { samples: List<F64>, at: Size = 0, muffled: F64 = 0.0 }

fn Delay.oldest(self) -> F64 { @samples[@at] }

fn Delay.push(edit self, sample: F64) {
  @muffled = settled(@muffled + (sample - @muffled) * brightness)
  @samples[@at] = @muffled
  @at = (@at + 1) % @samples.size
}

pub type Hall { delays: List<Delay> }

pub fn Hall.new() -> Hall {
  Hall { delays: delay_lengths.map(length => Delay { samples: List.filled(length, 0.0) }) }
}

// Takes one sample, and gives the echo on the left and on the right.
pub fn Hall.echo(edit self, sample: F64) -> (F64, F64) {
  left = @delays[0].oldest() + @delays[2].oldest()
  right = @delays[1].oldest() + @delays[3].oldest()
  shared = (left + right) / 2.0
  for edit delay in @delays { delay.push(sample + (delay.oldest() - shared) * feedback) }
  (left, right)
}
