// The units that the whole program counts in.

// No tank measures over 100 m, so none holds over a billion liters.
pub const max_length = 100_000
pub const max_liters = 1_000_000_000

pub type Millimeters = Int where 0 <= it <= max_length
pub type Liters = Int where 0 <= it <= max_liters

// What one person gets in a day.
pub type LitersEach = Decimal(1)
pub type Minimum = LitersEach where 0.1 <= it <= 1000, "must be from 0.1 to 1,000"

// Seconds since 1970, in the years 0 to 9999 with a margin for time zones.
pub type Time = Int where start_of_time <= it <= end_of_time

pub const start_of_time = -63_000_000_000
pub const end_of_time = 254_000_000_000

pub const minute = 60
pub const hour = 3600
pub const day = 86_400

// How many seconds a drive takes.
pub type Drive = Int where 1 <= it <= day

// How many seconds a truck is taken to be out, if nobody noted its return.
pub type TripLength = Int where 1 <= it <= day

// Returns none unless the length is from 0 to 100 m.
pub fn from_centimeters(centimeters: F64) -> Millimeters? {
  Millimeters.of(try (centimeters * 10.0).round().to_int())
}

// Rounds an estimate to whole liters.
pub fn whole(liters: F64) -> Int { liters.round().to_int() else panic("an estimate is finite") }

expect from_centimeters(12.34) == 123
expect from_centimeters(-1.0) is none
expect from_centimeters(F64.infinity()) is none
