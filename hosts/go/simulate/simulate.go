// Package simulate makes up a day in the life of an elevator, along with the truth about it.
package simulate

import (
	"math"
	"math/rand/v2"

	"elevator/rides"
)

// Fault is a bump in the rail, which sets the car ringing sideways.
type Fault struct{ Height, Strength float64 }

// Leveling is the crawl with which a car ends each trip. With none, it brakes straight to a stop.
type Leveling struct{ Speed, Seconds float64 }

// Elevator describes the building, the car and its sensor.
type Elevator struct {
	Floors      []float64
	Faults      []Fault
	TopSpeed    float64
	Start, Stop Ramp
	Creep       Leveling // A crawl with which the car begins each trip.
	Rollback    float64  // The car falls at up to this speed, between the brake lifting and the motor taking over.
	Droop       float64  // A cruise loses this share of its speed by halfway, and then makes it up.
	Spring      float64  // The car bounces on its ropes as it stops, at up to this speed.
	Leveling    Leveling
	LastStop    float64 // The seconds that it takes to stop from that crawl.
	MeanIdle    float64 // The mean seconds that the car waits after its doors close, in the daytime.
	TestStand   float64 // On a test run the doors stay shut, and each stand lasts these seconds.
	Rate        float64
	Noise       float64
	Gain        float64
}

// Trip is a journey between two floors. Middle is the index of a sample from halfway along it.
type Trip struct{ From, To, Middle int }

// Recording has what the sensor read, and what really happened.
type Recording struct {
	Samples         []rides.Sample
	Speeds, Heights []float64
	Trips           []Trip
}

// Estate is a block of 16 floors with a tall lobby, a bad bump and a milder one.
func Estate() Elevator {
	return Elevator{
		Floors: Floors(16, 3.6, 2.8), Faults: []Fault{{19, 0.9}, {33.2, 0.5}},
		Start: Ramp{Smooth, 0.6}, Stop: Ramp{Smooth, 0.6},
		TopSpeed: 1.5, LastStop: 0.5, MeanIdle: 20, Rate: 100, Noise: 0.02, Gain: 1.01,
	}
}

// Floors returns the heights of a building's floors.
func Floors(count int, lobby, spacing float64) []float64 {
	floors := make([]float64, count)
	for i := 1; i < count; i++ {
		floors[i] = lobby + spacing*float64(i-1)
	}
	return floors
}

type car struct {
	Elevator
	Recording
	random        *rand.Rand
	floor         int
	speed, height float64
	sway, bounce  ringing
}

// ringing is a vibration that dies away.
type ringing struct{ strength, age float64 }

func (r *ringing) next(hertz, decay, step float64) float64 {
	phase, fade := 2*math.Pi*hertz*(r.age+step/2), math.Exp(-decay*r.age)
	r.age += step
	return r.strength * fade * math.Cos(phase)
}

// Record runs the elevator from midnight. It may well stop in the middle of a trip.
func (e Elevator) Record(hours float64, seed uint64) Recording {
	size := int(hours * 3600 * e.Rate)
	c := car{Elevator: e, random: rand.New(rand.NewPCG(seed, 0))}
	finished := 0
	for len(c.Samples) < size {
		finished = len(c.Trips)
		c.answerCall()
	}
	return Recording{c.Samples[:size], c.Speeds[:size], c.Heights[:size], c.Trips[:finished]}
}

// RecordTrips runs the elevator from midnight, and stops once it has stood after the last trip.
func (e Elevator) RecordTrips(count int, seed uint64) Recording {
	c := car{Elevator: e, random: rand.New(rand.NewPCG(seed, 0))}
	for len(c.Trips) < count {
		c.answerCall()
	}
	c.stand()
	return c.Recording
}

// RecordRide takes the elevator from its first stop to each of the others, as a mechanic would.
func (e Elevator) RecordRide(stops []int, seed uint64) Recording {
	c := car{Elevator: e, random: rand.New(rand.NewPCG(seed, 0)), floor: stops[0], height: e.Floors[stops[0]]}
	c.wait(60)
	for _, next := range stops[1:] {
		c.goTo(next)
		c.stand()
	}
	if c.TestStand != 0 {
		c.wait(10)
	}
	return c.Recording
}

// answerCall waits for a call, which may be to the floor that the car is at.
func (c *car) answerCall() {
	c.stand()
	next := c.random.IntN(len(c.Floors))
	if c.floor != 0 && c.random.IntN(2) == 0 {
		next = 0
	}
	if next != c.floor {
		c.goTo(next)
	}
}

func (c *car) goTo(next int) {
	start := len(c.Samples)
	c.travel(c.Floors[next])
	c.Trips = append(c.Trips, Trip{c.floor, next, (start + len(c.Samples)) / 2})
	c.floor = next
}

// stand opens the doors, lets people in, and waits for a call.
func (c *car) stand() {
	if c.TestStand != 0 {
		c.wait(c.TestStand)
		return
	}
	c.sway = ringing{strength: 0.6}
	c.wait(2)
	c.sway, c.bounce = ringing{strength: c.random.Float64()}, ringing{strength: c.random.Float64()}
	idle := c.MeanIdle
	if hour := float64(len(c.Samples)) / c.Rate / 3600; 1 < hour && hour < 5 {
		idle *= 30
	}
	c.wait(4 + idle*c.random.ExpFloat64())
}

func (c *car) travel(target float64) {
	if c.Rollback != 0 {
		c.push(-c.Rollback, 0.3, Smooth)
		c.push(c.Rollback, 0.3, Smooth)
	}
	if c.Creep.Speed != 0 {
		c.push(math.Copysign(c.Creep.Speed, target-c.height), 0.5, Smooth)
		c.wait(c.Creep.Seconds)
	}

	// The car cruises at whatever speed brings it to its floor in a whole number of seconds.
	rise, creep := target-c.height, c.speed
	starting, stopping := c.Start.seconds(c.TopSpeed, rise), c.Stop.seconds(c.TopSpeed, rise)
	early, late := starting*c.Start.Shape.mean(), stopping*c.Stop.Shape.mean()
	crawl := math.Copysign(c.Leveling.Speed, rise)
	rise -= creep*(starting-early) + crawl*(late+c.Leveling.Seconds+c.LastStop/2)
	ramps := early + stopping - late
	cruise := max(math.Ceil(math.Abs(rise)/c.TopSpeed-ramps), 0)
	speed := rise / (ramps + cruise*(1-c.Droop/2))

	c.push(speed-creep, starting, c.Start.Shape)
	c.push(speed*c.Droop, cruise, func(x float64) float64 { return (math.Cos(2*math.Pi*x) - 1) / 2 })
	c.push(crawl-speed, stopping, c.Stop.Shape)
	if crawl != 0 {
		c.wait(c.Leveling.Seconds)
		c.push(-crawl, c.LastStop, Smooth)
	}
	if c.Spring != 0 {
		c.push(c.Spring, 2, func(x float64) float64 { return math.Sin(8*math.Pi*x) * math.Exp(-4*x) })
	}
}

func (c *car) wait(seconds float64) { c.push(0, seconds, Even) }

func (c *car) push(change, seconds float64, shape Shape) {
	count := math.Floor(seconds * c.Rate)
	for i := 0.0; i < count; i++ {
		c.tick(change * (shape((i+1)/count) - shape(i/count)) * c.Rate)
	}
}

func (c *car) tick(upward float64) {
	step, before := 1/c.Rate, c.height
	c.speed += upward * step
	c.height += c.speed * step
	for _, fault := range c.Faults {
		if (before < fault.Height) != (c.height < fault.Height) {
			c.sway = ringing{strength: fault.Strength}
		}
	}
	if math.Abs(c.speed) > 0.01 && c.random.Float64() < step/60 { // Someone bumps the wall.
		c.sway = ringing{strength: 1.5 * c.random.Float64()}
	}

	seconds := float64(len(c.Samples)) * step
	hum := 0.04 * c.speed / c.TopSpeed * math.Sin(2*math.Pi*7.3*seconds)
	offset := 0.2 + 0.08*math.Sin(2*math.Pi*seconds/86400) // The sensor warms and cools.
	along := (9.78+upward+hum+c.bounce.next(3, 1.5, step))*c.Gain + offset
	across := c.sway.next(4, 4, step) + hum
	read := func(value float64) float32 { return float32(value + c.Noise*c.random.NormFloat64()) }

	// The sensor is mounted askew.
	c.Samples = append(c.Samples, rides.Sample{
		X: read(0.96*across + 0.28*along), Y: read(0), Z: read(0.96*along - 0.28*across),
	})
	c.Speeds, c.Heights = append(c.Speeds, c.speed), append(c.Heights, c.height)
}
