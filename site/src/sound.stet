// The fryer's noises, which are all made on the spot.
import browser
import random
import storage
import ./rules/ring { Happening }

live muting = storage.slot("muted", false)
pub live is_muted = @muting.value
live output_level = if @is_muted { 0.0 } else { 1.0 }

// Every sound goes through `output`, so that muting also cuts off those that have begun.
data Speaker { context: AudioContext, output: GainNode, crackle: AudioBuffer }

// A browser allows sound only after a click or a key press, so this is made for the first toss.
var speaker: Speaker? = none

pub fn toggle() { @muting.set(not @is_muted) }

fn plug_in() {
  context = AudioContext()
  output = GainNode(context, gain: @output_level)
  output.connect(context.destination)
  @speaker = Speaker { context, output, crackle: record_crackle() }
}

task follow_muting {
  restart on @output_level

  if @speaker is some(speaker) { speaker.output.gain.value = @output_level }
}

pub fn whoosh() {
  if @speaker is none and window.supports("AudioContext") { plug_in() }
  tone(180.0, 520.0, 0.18)
}

// `is_success` says whether a ring that has been boxed turned out well.
pub fn announce(happening: Happening, is_success: Bool) {
  match happening {
    :splashed => {
      tone(320.0, 90.0, 0.16)
      sizzle()
    }
    :flipped => tone(300.0, 880.0, 0.14)
    :boxed if is_success => {
      for i, pitch in [659.3, 784.0, 1046.5] { tone(pitch, pitch, 0.5, delay: 0.08 * F64(i)) }
    }
    :boxed => tone(392.0, 370.0, 0.3)
    :lost(_) => tone(170.0, 45.0, 0.35)
  }
}

// A second of soft hiss, with a few loud pops in it.
fn record_crackle() -> AudioBuffer {
  length = 44_100
  var rng = random.new(12)
  samples = List.filled_by(length, _ => {
    loudness = if rng.chance(0.004) { 2.0 } else { 0.3 }
    F32((rng.float() - 0.5) * loudness)
  })

  buffer = AudioBuffer(length: length, sample_rate: length)
  buffer.copy_to_channel(samples, 0)
  buffer
}

fn sizzle() {
  Speaker { context, output, crackle } = @speaker else return
  noise = AudioBufferSourceNode(context, buffer: crackle, loop_value: true)
  treble = BiquadFilterNode(context, type: :highpass, frequency: 2500)
  noise.connect(treble)
  fade_out(output, treble, context.current_time, 5.0)
  noise.start()
  noise.stop(context.current_time + 5.0)
}

// A note that slides from one pitch to another.
fn tone(from: F64, to: F64, seconds: F64, delay: F64 = 0.0) {
  Speaker { context, output, .. } = @speaker else return
  start = context.current_time + delay
  note = OscillatorNode(context, type: :triangle)
  note.frequency.set_value_at_time(from, start)
  note.frequency.exponential_ramp_to_value_at_time(to, start + seconds)
  fade_out(output, note, start, seconds)
  note.start(start)
  note.stop(start + seconds)
}

fn fade_out(output: AudioNode, source: AudioNode, start: F64, seconds: F64) {
  volume = GainNode(output.context)
  volume.gain.set_value_at_time(0.18, start)
  volume.gain.exponential_ramp_to_value_at_time(0.001, start + seconds)
  source.connect(volume)
  volume.connect(output)
}
