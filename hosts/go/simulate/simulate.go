// Package simulate makes up a day in the life of an elevator, along with the truth about it.
package simulate

import (
	"math"
	"math/rand/v2"

	"elevator/rides"
)

// Fault is a bump in the rail, which sets the car ringing sideways.
type Fault struct{ Height, Strength float64 }

// Leveling is the crawl with which a car ends each trip. With none, it brakes straight to a stop.
type Leveling struct{ Speed, Seconds float64 }

// Elevator describes the building, the car and its sensor.
type Elevator struct {
	Floors   []float64
	Faults   []Fault
	TopSpeed float64
	Leveling Leveling
	MeanIdle float64 // The mean seconds that the car waits after its doors close, in the daytime.
	Rate     float64
	Noise    float64
	Gain     float64
}

// Trip is a journey between two floors. Middle is the index of a sample from halfway along it.
type Trip struct{ From, To, Middle int }

// Recording has what the sensor read, and what really happened.
type Recording struct {
	Samples         []rides.Sample
	Speeds, Heights []float64
	Trips           []Trip
}

// Estate is a block of 16 floors with a tall lobby, a bad bump and a milder one.
func Estate() Elevator {
	return Elevator{
		Floors: Floors(16, 3.6, 2.8), Faults: []Fault{{19, 0.9}, {33.2, 0.5}},
		TopSpeed: 1.5, MeanIdle: 20, Rate: 100, Noise: 0.02, Gain: 1.01,
	}
}

// Floors returns the heights of a building's floors.
func Floors(count int, lobby, spacing float64) []float64 {
	floors := make([]float64, count)
	for i := 1; i < count; i++ {
		floors[i] = lobby + spacing*float64(i-1)
	}
	return floors
}

type car struct {
	Elevator
	Recording
	random        *rand.Rand
	speed, height float64
	sway, bounce  ringing
}

// ringing is a vibration that dies away.
type ringing struct{ strength, age float64 }

func (r *ringing) next(hertz, decay, step float64) float64 {
	phase, fade := 2*math.Pi*hertz*(r.age+step/2), math.Exp(-decay*r.age)
	r.age += step
	return r.strength * fade * math.Cos(phase)
}

// Record runs the elevator from midnight. It may well stop in the middle of a trip.
func (e Elevator) Record(hours float64, seed uint64) Recording {
	size := int(hours * 3600 * e.Rate)
	c := car{Elevator: e, random: rand.New(rand.NewPCG(seed, 0))}
	for floor := 0; len(c.Samples) < size; {
		c.stand()
		next := c.random.IntN(len(e.Floors))
		if floor != 0 && c.random.IntN(2) == 0 {
			next = 0
		}
		if next == floor {
			continue
		}
		start := len(c.Samples)
		c.travel(e.Floors[next] - c.height)
		if len(c.Samples) < size {
			c.Trips = append(c.Trips, Trip{floor, next, (start + len(c.Samples)) / 2})
		}
		floor = next
	}
	return Recording{c.Samples[:size], c.Speeds[:size], c.Heights[:size], c.Trips}
}

// stand opens the doors, lets people in, and waits for a call.
func (c *car) stand() {
	c.sway = ringing{strength: 0.6}
	c.push(0, 2)
	c.sway, c.bounce = ringing{strength: c.random.Float64()}, ringing{strength: c.random.Float64()}
	idle := c.MeanIdle
	if hour := float64(len(c.Samples)) / c.Rate / 3600; 1 < hour && hour < 5 {
		idle *= 30
	}
	c.push(0, 4+idle*c.random.ExpFloat64())
}

func (c *car) travel(rise float64) {
	const stop = 0.5
	ramp := math.Ceil(min(c.TopSpeed/0.6, math.Sqrt(math.Abs(rise)/0.6)))
	crawl := math.Copysign(c.Leveling.Speed, rise)
	rise -= crawl * (ramp/2 + c.Leveling.Seconds + stop/2)
	cruise := max(math.Ceil(math.Abs(rise)/c.TopSpeed-ramp), 0)
	speed := rise / (ramp + cruise)
	c.push(speed, ramp)
	c.push(0, cruise)
	c.push(crawl-speed, ramp)
	if crawl != 0 {
		c.push(0, c.Leveling.Seconds)
		c.push(-crawl, stop)
		c.speed = 0 // Pushes of different lengths don't cancel exactly.
	}
}

func (c *car) push(change, seconds float64) {
	count := int(seconds * c.Rate)
	for i := range count {
		c.tick(change / seconds * math.Pi / 2 * math.Sin(math.Pi*(float64(i)+0.5)/float64(count)))
	}
}

func (c *car) tick(upward float64) {
	step, before := 1/c.Rate, c.height
	c.speed += upward * step
	c.height += c.speed * step
	for _, fault := range c.Faults {
		if (before < fault.Height) != (c.height < fault.Height) {
			c.sway = ringing{strength: fault.Strength}
		}
	}
	if math.Abs(c.speed) > 0.01 && c.random.Float64() < step/60 { // Someone bumps the wall.
		c.sway = ringing{strength: 1.5 * c.random.Float64()}
	}

	seconds := float64(len(c.Samples)) * step
	hum := 0.04 * c.speed / c.TopSpeed * math.Sin(2*math.Pi*7.3*seconds)
	offset := 0.2 + 0.08*math.Sin(2*math.Pi*seconds/86400) // The sensor warms and cools.
	along := (9.78+upward+hum+c.bounce.next(3, 1.5, step))*c.Gain + offset
	across := c.sway.next(4, 4, step) + hum
	read := func(value float64) float32 { return float32(value + c.Noise*c.random.NormFloat64()) }

	// The sensor is mounted askew.
	c.Samples = append(c.Samples, rides.Sample{
		X: read(0.96*across + 0.28*along), Y: read(0), Z: read(0.96*along - 0.28*across),
	})
	c.Speeds, c.Heights = append(c.Speeds, c.speed), append(c.Heights, c.height)
}
