// Designs the filter that takes out sound below the lowest frequency.
//
// It leaves under a 300th of a tone at four fifths of that frequency or below, so a far louder
// insect can't carry a call away from zero. It passes half of one at that frequency, and all of one
// a fifth above it or more, so a harmonic gains nothing on its call.
import math { pi }
import ./frequency { Lowest, Rate }

// A weight of one.
pub const unit = 1 << 20

pub type Weight = i32 where -unit <= it <= unit

// How many samples the filter's window covers on each side of its center. It's widest at the
// highest `Rate` and the least `Lowest`, where the slope is 400 Hz wide: 1.8 × 8,000,000 ÷ 400.
pub type Reach = Int where 1 <= it <= 36_000

// The reach in seconds, times the slope's width in tenths of a hertz. The filter's time grows with
// this, but under 17 it leaks more than a 300th, so 18 leaves some room.
const reach_times_width = 18

// How fast the weights fade toward the window's ends. Less lets more ripple through below the
// slope, and more widens the slope. For this reach, the two leak least at about 5.
const taper_strength = 5.0

pub data Cutoff { rate: Rate, lowest: Lowest } where 2 * lowest <= rate

// The filter's slope runs between these, which are in tenths of a hertz.
fn Cutoff.stop_edge(self) -> Int { 8 * @lowest }

fn Cutoff.pass_edge(self) -> Int { min(12 * @lowest, 5 * @rate) }

// A steeper slope takes a wider window. This is usually four and a half of the lowest cycles.
pub fn Cutoff.reach(self) -> Reach {
  claim never panics

  (reach_times_width * @rate).ceil_div(@pass_edge() - @stop_edge())
}

// How much a sample counts toward the low sound at a center that's `distance` away. It's a sinc,
// which would cut off sharply in the middle of the slope, tapered to fit the window.
pub fn Cutoff.weight(self, distance: Reach) -> Weight {
  claim never panics

  middle = F64(@stop_edge() + @pass_edge()) / F64(20 * @rate)
  sinc = (2.0 * pi * middle * F64(distance)).sin() / (pi * F64(distance))
  share = F64(distance) / F64(@reach())
  taper = (taper_strength * ((1.0 - share * share).sqrt() - 1.0)).exp()
  i32((F64(unit) * sinc * taper).round().to_int_clamped(-unit, unit))
}
