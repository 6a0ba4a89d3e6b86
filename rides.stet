// Works out an elevator's rides from the readings of an accelerometer on its floor.

pub module

import ./core/sensor

pub type Sample = sensor.Sample
