"""What the scripts that listen to the built page share."""

# This puts an analyser on whatever the page connects to the speakers.
EAR = """
const connect = AudioNode.prototype.connect;
AudioNode.prototype.connect = function (to) {
  window.ear = new AnalyserNode(this.context, { fftSize: 4096, smoothingTimeConstant: 0 });
  connect.call(this, ear);
  return connect.call(this, to);
};
window.pitch = () => {
  const levels = new Float32Array(ear.frequencyBinCount);
  ear.getFloatFrequencyData(levels);
  const loudest = Math.max(...levels);
  return loudest < -90 ? 0 : levels.indexOf(loudest) * ear.context.sampleRate / ear.fftSize;
};
"""


def expect_pitch(tab, hertz, what):
    heard = tab.run("pitch()")
    assert abs(heard - hertz) < 10, f"{what}: heard {heard} Hz, and not {hertz}"
    print(f"{what}: {heard:.0f} Hz")
