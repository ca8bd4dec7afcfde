"""What the scripts that listen to the built page share."""
import base64
import json
import time

# This puts an analyser on whatever the page connects to the speakers.
EAR = """
const connect = AudioNode.prototype.connect;
AudioNode.prototype.connect = function (to) {
  window.ear = new AnalyserNode(this.context, { fftSize: 4096, smoothingTimeConstant: 0 });
  connect.call(this, ear);
  return connect.call(this, to);
};
window.pitch = () => {
  const levels = new Float32Array(ear.frequencyBinCount);
  ear.getFloatFrequencyData(levels);
  const loudest = Math.max(...levels);
  return loudest < -90 ? 0 : levels.indexOf(loudest) * ear.context.sampleRate / ear.fftSize;
};
"""


def child(speeds, is_on_belt):
    wish = {"harmony": 90, "start": 0, "meeting": 3, "may_reverse": True}
    return {"routine": {"speeds": speeds}, "limit": 120, "wish": wish, "is_on_belt": is_on_belt}


def wait_for(tab, condition):
    deadline = time.time() + 15
    while not tab.run(condition):
        assert time.time() < deadline, f"gave up waiting for {condition}"
        time.sleep(0.01)


def expect_pitch(tab, hertz, what):
    heard = tab.run("pitch()")
    assert abs(heard - hertz) < 10, f"{what}: heard {heard} Hz, and not {hertz}"
    print(f"{what}: {heard:.0f} Hz")


def click(tab, selector):
    tab.run(f"document.querySelector({json.dumps(selector)}).click()")


def open_song(tab, song):
    wait_for(tab, "!!document.querySelector('.play')")
    code = base64.urlsafe_b64encode(json.dumps(song).encode()).decode().rstrip("=")
    tab.run(f"location.hash = 'song={code}'")
    wait_for(tab, f"document.querySelector('.words').value == {json.dumps(song['words'])}")
