// What the records don't say, and the command line may.
import ./gauge { Sensor }
import ./local_time { LocalClock, Night }

pub data Assumptions {
  clock: LocalClock = LocalClock.utc(),
  sensor: Sensor = Sensor {},
  night: Night = Night {},
}
