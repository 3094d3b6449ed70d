// The yard's noises, which are all made from oscillators.
import browser
import storage
import ./yard/yard { Event, Yard }

// Two sounds that run all the time, and are turned up and down.
data Drone { tone: OscillatorNode, volume: GainNode }
data Speakers { context: AudioContext, hum: Drone, motor: Drone }

pub live is_on = storage.slot("sound", true)

var speakers: Speakers? = none
var last_bump = 0.0

pub fn toggle() {
  @is_on.set(not @is_on.value)
  wake()
}

// A browser allows sound only after a click or a key press, so this is called from one. But it
// doesn't count Escape, so a job that's started with that as the first key is silent until a piece
// clings.
pub fn wake() {
  if @speakers is not none or not @is_on.value or not window.supports("AudioContext") { return }
  context = AudioContext()
  @speakers = Speakers { context, hum: drone(context, 380.0), motor: drone(context, 520.0) }
}

fn drone(context: AudioContext, brightness: F64) -> Drone {
  tone = OscillatorNode(context, frequency: 50.0, type: :sawtooth)
  filter = BiquadFilterNode(context, frequency: brightness, type: :lowpass)
  volume = GainNode(context, gain: 0.0)
  tone.connect(filter)
  filter.connect(volume)
  volume.connect(context.destination)
  tone.start()
  Drone { tone, volume }
}

fn Drone.set(self, now: F64, frequency: F64, loudness: F64) {
  @tone.frequency.set_target_at_time(frequency, now, 0.05)
  @volume.gain.cancel_scheduled_values(now)
  @volume.gain.set_target_at_time(loudness, now, 0.05)

  // It fades by itself unless it's set again, so a paused game or a hidden tab goes quiet.
  @volume.gain.set_target_at_time(0.0, now + 0.25, 0.05)
}

// The magnet hums with the current, and the motors whine with their speed.
pub fn follow(yard: Yard) {
  Speakers { context, hum, motor } = @speakers else return
  if not @is_on.value { return }
  level = F64(yard.magnet.chains.current) / 100.0
  speed = min(yard.world.cable.top_velocity.length() + yard.world.cable.payout.abs(), 5.0) / 5.0
  hum.set(context.current_time, 52.0 + 50.0 * level, 0.09 * level.sqrt())
  motor.set(context.current_time, 70.0 + 130.0 * speed, 0.035 * speed)
}

pub fn play(event: Event) {
  context = @speakers?.context else return
  if not @is_on.value { return }
  match event {
    :clung(_) => {
      note(context, :square, 190.0, 70.0, 0.12, 0.1)
      note(context, :triangle, 1180.0, 1100.0, 0.25, 0.06)
    }
    :bumped(_, speed) => bump(context, speed)
    :crushed(_, _) => for i in 0..14 {
      pitch = F64(60 + Random.below(190))
      note(context, :sawtooth, pitch, pitch * 0.4, 0.18, 0.1, delay: F64(i) * 0.07)
    }
    :alarm => for i in 0..6 {
      note(context, :square, 620.0, 1050.0, 0.3, 0.05, delay: F64(i) * 0.28)
    }
  }
}

// A falling heap makes dozens of bumps at once, and a few are enough to hear.
fn bump(context: AudioContext, speed: F64) {
  if context.current_time - @last_bump < 0.06 { return }
  @last_bump = context.current_time
  loudness = min(speed * 0.035, 0.3)
  note(context, :triangle, 130.0, 40.0, 0.2, loudness)
  note(context, :square, F64(300 + Random.below(400)), 240.0, 0.07, loudness * 0.2)
}

// A tone that slides from one pitch to another as it dies away.
fn note(
  context: AudioContext,
  shape: OscillatorType,
  from: F64,
  to: F64,
  seconds: F64,
  loudness: F64,
  delay: F64 = 0.0,
) {
  start = context.current_time + delay
  tone = OscillatorNode(context, type: shape)
  tone.frequency.set_value_at_time(from, start)
  tone.frequency.exponential_ramp_to_value_at_time(to, start + seconds)
  volume = GainNode(context)
  volume.gain.set_value_at_time(loudness, start)
  volume.gain.exponential_ramp_to_value_at_time(0.001, start + seconds)
  tone.connect(volume)
  volume.connect(context.destination)
  tone.start(start)
  tone.stop(start + seconds)
}
