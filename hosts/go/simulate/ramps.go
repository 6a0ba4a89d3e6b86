package simulate

import "math"

// Ramp is how a drive starts or stops the car. Acceleration is its mean, in m/s².
type Ramp struct {
	Shape        Shape
	Acceleration float64
}

func (r Ramp) seconds(topSpeed, rise float64) float64 {
	return math.Ceil(min(topSpeed/r.Acceleration, math.Sqrt(math.Abs(rise)/r.Acceleration)))
}

// Shape gives the share of a change in speed that's been made, once the share x of its time is up.
type Shape func(x float64) float64

// Smooth builds up and dies away as half of a sine wave.
func Smooth(x float64) float64 { return (1 - math.Cos(math.Pi*x)) / 2 }

// Even begins and ends abruptly, like a motor that's switched on and off.
func Even(x float64) float64 { return x }

// Soft spends a long time at each end with hardly any acceleration.
func Soft(x float64) float64 { return x - math.Sin(2*math.Pi*x)/(2*math.Pi) }

// Fading begins with a kick and trails off, like a hydraulic valve or a drive that homes in on a floor.
func Fading(x float64) float64 { return math.Expm1(-3*x) / math.Expm1(-3) }

// Building begins gently and ends with a kick.
func Building(x float64) float64 { return 1 - Fading(1-x) }

// Stepped changes speed in two steps with a pause between, like a motor with two windings.
func Stepped(x float64) float64 { return (min(3*x, 1) + max(3*x-2, 0)) / 2 }

func (s Shape) mean() float64 {
	const count = 300
	total := 0.0
	for i := range count {
		total += s((float64(i) + 0.5) / count)
	}
	return total / count
}
