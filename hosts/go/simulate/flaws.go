package simulate

import (
	"math"
	"math/rand/v2"
)

// Flaw turns what one of a sensor's axes should read into what it does. Each axis gets its own.
type Flaw func(rate float64, random *rand.Rand) func(reading float64) float64

// Spoil gives the samples a flaw.
func (r Recording) Spoil(flaw Flaw, rate float64, seed uint64) {
	random := rand.New(rand.NewPCG(seed, 1))
	x, y, z := flaw(rate, random), flaw(rate, random), flaw(rate, random)
	for i := range r.Samples {
		s := &r.Samples[i]
		s.X, s.Y, s.Z = float32(x(float64(s.X))), float32(y(float64(s.Y))), float32(z(float64(s.Z)))
	}
}

// Coarse rounds each reading to a step.
func Coarse(step float64) Flaw {
	return func(float64, *rand.Rand) func(float64) float64 {
		return func(reading float64) float64 { return math.Round(reading/step) * step }
	}
}

// Biased adds a fixed offset of up to this size.
func Biased(size float64) Flaw {
	return func(_ float64, random *rand.Rand) func(float64) float64 {
		offset := size * (2*random.Float64() - 1)
		return func(reading float64) float64 { return reading + offset }
	}
}

// Wandering adds an offset of about this size, which forgets its value over these seconds.
func Wandering(size, seconds float64) Flaw {
	return func(rate float64, random *rand.Rand) func(float64) float64 {
		offset, kept := 0.0, math.Exp(-1/(seconds*rate))
		return func(reading float64) float64 {
			offset = kept*offset + size*math.Sqrt(1-kept*kept)*random.NormFloat64()
			return reading + offset
		}
	}
}

// Humming adds a vibration that never stops, such as a fan's.
func Humming(size, hertz float64) Flaw {
	return func(rate float64, random *rand.Rand) func(float64) float64 {
		phase := 2 * math.Pi * random.Float64()
		return func(reading float64) float64 {
			phase += 2 * math.Pi * hertz / rate
			return reading + size*math.Sin(phase)
		}
	}
}

// Sluggish filters out what's faster than this.
func Sluggish(hertz float64) Flaw {
	return func(rate float64, _ *rand.Rand) func(float64) float64 {
		last, kept := math.NaN(), math.Exp(-2*math.Pi*hertz/rate)
		return func(reading float64) float64 {
			if math.IsNaN(last) {
				last = reading
			}
			last = kept*last + (1-kept)*reading
			return last
		}
	}
}

// Spiky adds about this much to one reading, about once in these seconds.
func Spiky(size, seconds float64) Flaw {
	return func(rate float64, random *rand.Rand) func(float64) float64 {
		return func(reading float64) float64 {
			if random.Float64()*seconds*rate < 1 {
				return reading + size*random.NormFloat64()
			}
			return reading
		}
	}
}

// Sticky repeats a reading for this long, about once in these seconds, as a logger that lost some may.
func Sticky(length, seconds float64) Flaw {
	return func(rate float64, random *rand.Rand) func(float64) float64 {
		last, left := 0.0, 0
		return func(reading float64) float64 {
			if left > 0 {
				left--
				return last
			}
			if random.Float64()*seconds*rate < 1 {
				left = int(length * rate)
			}
			last = reading
			return reading
		}
	}
}
