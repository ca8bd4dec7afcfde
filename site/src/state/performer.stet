// Runs a Player on the browser's audio thread, and keeps it doing what the page shows.
import browser
import sound
import worker { Kept }
import ../playback/orders { Orders, obey }
import ../playback/player { Player }
import ./recorder
import ./speakers { Speakers }
import ./studio
import ./transport

// A browser allows sound only after a click or a key press, so this is made at the first Play.
var context: AudioContext? = none

// A browser that lacks something always will, but a device may be busy just for now.
var is_unsupported = false
var is_device_busy = false
pub live is_unavailable = @is_unsupported or @is_device_busy
pub live may_sound = @context is not none and not @is_unavailable

// What the player has to be told whenever it changes.
live latest = Orders {
  takes: recorder.takes,
  parts: player.parts_of(studio.piece),
  is_playing: transport.is_playing,
  cue: transport.cue,
}

pub fn play_or_pause() {
  transport.toggle()
  if transport.is_playing { wake() }
}

action wake() {
  restart if running

  if @context is none {
    match await Speakers.open() {
      :ready(audio) => @context = audio
      :canceled => return
      else => @is_unsupported = true
    }
  }

  // A phone suspends the sound for a call, and leaves it to the page to start it again.
  audio = @context else return
  @is_device_busy = false
  await audio.resume() catch _ { @is_device_busy = true }
}

// Otherwise everyone would walk on in silence, and jump back when the sound returned.
task pause_if_the_sound_stops {
  run while transport.is_playing

  await until @context is not none
  audio = @context else return
  while audio.state != :running { await sleep(50ms) }
  while audio.state == :running { await sleep(50ms) }
  transport.toggle()
}

task perform {
  await until @context is not none
  audio = @context else return
  var (node, kept) = await sound.keep(audio, () => Player(), Player.fill, channels: 2) else {
    @is_unsupported = true
    return
  }

  node.connect(audio.destination)
  var sent = Orders { takes: 0, parts: [], is_playing: false, cue: transport.cue }
  loop {
    wanted = @latest
    if wanted != sent { await send(edit kept, wanted, sent) }
    sent = wanted
    if sent.is_playing { await keep_picture_in_time(edit kept, audio, sent) }

    // A device may be slow to start, and may not know its delay until it has.
    pause = if transport.is_setting_off { 25ms } else { 250ms }
    _ = await race(() => await sleep(pause), () => await until @latest != sent)
  }
}

fn send(edit kept: Kept<Player>, wanted: Orders, sent: Orders) {
  tape = if wanted.takes == sent.takes { none } else { recorder.tape }
  await kept.run((edit it) => obey(edit it, wanted, sent, tape))
}

// The sound has its own clock, which also runs on while the tab is hidden.
fn keep_picture_in_time(edit kept: Kept<Player>, audio: AudioContext, sent: Orders) {
  played = await kept.run(it => it.beats())
  if @latest != sent or sent.takes == 0 or audio.state != :running { return }
  transport.follow(played, seconds_to_ear(audio) * recorder.beats_a_second)
}

// Wireless headphones can be a good part of a beat behind, though not every browser says so.
fn seconds_to_ear(audio: AudioContext) -> F64 {
  audio.base_latency + if audio.supports("outputLatency") { audio.output_latency } else { 0.0 }
}
