// Samples with another mean or spread.

part of exactrandom

// The exact map from x to factor · x + offset: `Scale(Ratio(15), offset: Ratio(100))` or
// `Scale.from_floats(0.1, offset: 2.5)`. Make it once, and use it for many samples.
pub type Scale = scales.Scale

// A sample that's seen through a scale. Scaling rounds nothing and draws nothing. The digits belong
// to `sample`, which can still be used by itself.
pub unique type Scaled { pub sample: Sample, scale: Scale }

pub fn Sample.scaled(take self, take scale: Scale) -> Scaled { Scaled { sample: self, scale } }

// Applies another scale. For many samples, it's faster to join the two once, with `Scale.then`.
pub fn Scaled.scaled(take self, next: Scale) -> Scaled {
  Scaled { sample, scale } = take self
  sample.scaled(scale.then(next))
}

// The two numbers that it's now known to be strictly between, the lower first.
pub fn Scaled.bounds(self) -> (Ratio, Ratio) { affine_of(@scale).interval(@sample.digits).bounds() }
