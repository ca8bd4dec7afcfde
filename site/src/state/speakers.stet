// The way to the device's speakers. It's a port because they keep real time, and so can't be used
// with the simulated clock of a page test.
import browser
import ../voice/signal { sample_rate }

pub port Speakers {
  open() within forever -> ready(AudioContext) | missing
}

pub data WebAudio {}

pub WebAudio is Speakers {
  fn open(self) -> Speakers.open {
    if not window.supports("AudioWorkletNode") { return :missing }
    :ready(AudioContext(sample_rate: sample_rate))
  }
}
