// What the records don't say, and the command line may.
import ./gauge { Sensor }
import ./loads { default_trip }
import ./local_time { LocalClock, Night }
import ./rounds { Haulage }
import ./units { Liters, Minimum, TripLength }

pub const default_minimum: Minimum = 15

pub data Assumptions {
  clock: LocalClock = LocalClock.utc(),
  sensor: Sensor = Sensor {},
  night: Night = Night {},
  haulage: Haulage = Haulage {},
  trip: TripLength = default_trip,     // How long a truck is out, if its return isn't logged.
  leak_rate: Liters = 20,              // A leak loses more than this in an hour.
  minimum: Minimum = default_minimum,  // The liters that a person needs in a day.
}
