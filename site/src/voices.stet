// The sound of each instrument, worked out sample by sample. Times are in seconds.
import math { tau }
import random
import ./drummer { Drummer }

pub const sample_rate = 44_100

const stroke_seconds = 0.5
const room_seconds = 0.9

// One hit on this drummer's instrument.
pub fn stroke(drummer: Drummer) -> List<F32> {
  var rng = random.new(drummer.seat()), earlier_noise = 0.0
  record(stroke_seconds, time => {
    noise = rng.float() - 0.5

    // The difference between one sample of noise and the next has little bass in it.
    hiss = noise - replace(edit earlier_noise, noise)
    voice(drummer, time, noise, hiss) * rise(time, 0.0004)
  })
}

// The echo of the clearing, as one ear hears it.
pub fn echo(ear: Int) -> List<F32> {
  var rng = random.stream(0, ear), rumble = 0.0
  record(room_seconds, time => {
    rumble += 0.3 * (rng.float() - 0.5 - rumble)
    rumble * rise(time, 0.01) * fall(time, 0.16)
  })
}

// Every sound fades to nothing, since one that's cut off would click.
fn record(seconds: F64, level_at: fn(F64) -> F64) -> List<F32> {
  var samples = List<F32>()
  for index in 0..(seconds * F64(sample_rate)).to_int_clamped() {
    time = F64(index) / F64(sample_rate)
    samples.push(F32(level_at(time) * min(1.0, (seconds - time) / 0.1)))
  }

  samples
}

fn voice(drummer: Drummer, time: F64, noise: F64, hiss: F64) -> F64 {
  match drummer {
    :ada => bass_drum(time, noise)
    :bo => 0.3 * skin(time, 185.0, 0.4, 0.05) + 0.28 * (noise + 0.6 * hiss) * fall(time, 0.07)
    :cleo => 0.3 * hiss * rise(time, 0.008) * fall(time, 0.03)
    :dev => conga(time, noise)
    :esi => 0.2 * ring(time, 2350.0, 0.022) + 0.13 * ring(time, 1175.0, 0.03)
    :finn => bell(time)
  }
}

// Overdriving it adds overtones, by which a phone's speaker can suggest a note that it can't reach.
fn bass_drum(time: F64, noise: F64) -> F64 {
  0.58 * (2.0 * skin(time, 55.0, 2.2, 0.11)).tanh() + 0.3 * noise * fall(time, 0.004)
}

fn conga(time: F64, noise: F64) -> F64 {
  overtones = 0.1 * skin(time, 330.0, 0.15, 0.05) + 0.05 * ring(time, 505.0, 0.025)
  0.33 * skin(time, 220.0, 0.15, 0.1) + overtones + 0.2 * noise * fall(time, 0.005)
}

// Metal rings at pitches that aren't whole multiples of each other.
fn bell(time: F64) -> F64 {
  partials = [(587.0, 0.13), (880.0, 0.1), (1597.0, 0.05), (2431.0, 0.035), (3620.0, 0.02)]
  math.sum_of(partials, ((pitch, level)) => level * ring(time, pitch, 75.0 / pitch))
}

// A drumhead is stretched as it's hit, so it starts sharp by `bend`, and settles to its pitch.
fn skin(time: F64, pitch: F64, bend: F64, decay: F64) -> F64 {
  settling = 0.025
  (tau * pitch * (time + bend * settling * rise(time, settling))).sin() * fall(time, decay)
}

fn ring(time: F64, pitch: F64, decay: F64) -> F64 { (tau * pitch * time).sin() * fall(time, decay) }

fn fall(time: F64, decay: F64) -> F64 { (-time / decay).exp() }

fn rise(time: F64, attack: F64) -> F64 { 1.0 - fall(time, attack) }
