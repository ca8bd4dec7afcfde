// Runs the page's real audio thread on a clock that moves only when the script says so, which a
// busy machine can't upset. An offline context stands in for the speakers.
const offline = OfflineAudioContext.prototype;

window.latency = 0;
window.deviceState = "running";
window.isDeviceBusy = false;
window.AudioContext = class extends OfflineAudioContext {
  constructor({ sampleRate }) {
    super(2, 120 * sampleRate, sampleRate);
    window.audio = this;
  }
  get state() { return deviceState; }
  get baseLatency() { return 0; }
  get outputLatency() { return latency; }
  async resume() {
    if (isDeviceBusy) throw new DOMException("The device is busy", "InvalidStateError");
    deviceState = "running";
  }
};

// Sends messages at once, or else keeps them from `hold` until `release`.
class Mailbag {
  held = null;
  send(post) { if (this.held) this.held.push(post); else post(); }
  hold() { this.held = []; }
  release() { this.held.forEach(post => post()); this.held = null; }
}

// A tape is made by a worker, so holding its messages makes it as late as the script likes.
window.toWorkers = new Mailbag();
const postWork = Worker.prototype.postMessage;
Worker.prototype.postMessage = function (...message) {
  toWorkers.send(() => postWork.apply(this, message));
};

// The audio thread answers each message, so these say when it has caught up with the page.
window.toAudio = new Mailbag();
window.asked = 0;
window.answered = 0;
window.AudioWorkletNode = class extends AudioWorkletNode {
  constructor(...args) {
    super(...args);
    const post = this.port.postMessage.bind(this.port);
    this.port.postMessage = (...message) => toAudio.send(() => { asked += 1; post(...message); });
    this.port.addEventListener("message", () => { answered += 1; });
  }
};

// The picture's frames are stamped by the same clock.
let frameTime = 0;
const requestFrame = requestAnimationFrame.bind(window);
window.requestAnimationFrame = draw => requestFrame(() => draw(frameTime));

// The picture's time passes, and the sound's doesn't.
window.passInSilence = async seconds => {
  for (let passed = 0; passed < seconds; passed += 0.1) {
    frameTime += 100;
    await new Promise(requestFrame);
  }
};

// A hidden tab goes on sounding, though no time passes for its picture.
window.pass = async (seconds, isHidden) => {
  const steps = Math.ceil(seconds / 0.12), start = audio.currentTime;
  for (let step = 1; step <= steps; step += 1) {
    const before = audio.currentTime;
    const reached = audio.suspend(start + seconds * step / steps);
    if (before == 0) audio.startRendering(); else offline.resume.call(audio);
    await reached;
    if (isHidden) continue;
    frameTime += (audio.currentTime - before) * 1000;
    await new Promise(requestFrame);
  }
  await new Promise(requestFrame);
};
