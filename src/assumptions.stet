// What the records don't say, and the command line may.
import ./defaults
import ./gauge { Sensor }
import ./local_time { LocalClock, Night }
import ./rounds { Haulage }
import ./units { Liters, Minimum, TripLength }

pub data Assumptions {
  clock: LocalClock = LocalClock.utc(),
  sensor: Sensor = Sensor {},
  night: Night = Night {},
  haulage: Haulage = Haulage {},
  // How long a truck is out, if its return isn't logged.
  trip: TripLength = defaults.trip.seconds(),
  // A leak loses more than this in an hour.
  leak_rate: Liters = defaults.leak_rate,
  // The liters that a person needs in a day.
  minimum: Minimum = defaults.minimum,
}
