// A simulated water operation. It writes the three files as an agency would, and remembers what
// really happened. It shares no code with the program.
import random
import time

pub data Setup {
  seed: u64 = 1,
  tanks: Int = 6,
  trucks: Int = 2,
  days: Int = 7,
  reading_minutes: Int = 20,  // On average.
  outage_chance: F64 = 0.0,   // For each tank and day.
  theft_chance: F64 = 0.0,    // For each load.
}

pub data World {
  tanks_csv: Text = "tank,neighborhood,shape,height_cm,length_cm,width_cm,outlet_cm\n",
  readings_csv: Text = "tank,time,level_cm\n",
  loads_csv: Text = "truck,loaded,returned,liters\n",
  dry_minutes: Int = 0,
  unmet_liters: F64 = 0.0,
  drawn_liters: List<F64> = [],  // From all the taps, on each day.
  poured_liters: Int = 0,
  load_count: Int = 0,
  robbed_lines: List<Int> = [],  // Their lines in loads_csv.
}

// Only the first tank leaks.
pub const leak_per_hour = 60.0

const liters_per_cm = 50.0
const outlet_liters = 250.0
const capacity = 10_000.0
const truck_liters = 8000
const pump_rate = 250

// Liters drawn from an average tank in each hour of the day.
const usual_demand = [
  2, 0, 0, 3, 40, 250, 600, 700, 550, 400, 300, 300, 350, 300, 300, 400, 600, 700, 500, 250, 100,
  40, 15, 5,
]

data Tank {
  liters: F64,
  crowd: F64,
  mood: F64 = 1.0,  // This hour's demand, as a share of the usual.
  pour: Pour = Pour { from: 0, to: 0 },
  next_reading: Int = 0,
}

data Pour { from: Int, to: Int }

type Simulation { setup: Setup, rng: random.Rng, tanks: List<Tank> = [], world: World = World {} }

pub fn simulate_operation(setup: Setup) -> World {
  var run = Simulation { setup, rng: random.new(setup.seed) }
  for tank in 0..setup.tanks {
    run.tanks.push(Tank {
      liters: 2000.0 + 6000.0 * run.rng.float(),
      crowd: 0.6 + 0.8 * run.rng.float(),
    })

    run.world.tanks_csv.add("W{tank + 1},Block {tank / 2 + 1},box,200,250,200,5\n")
  }

  run.world.drawn_liters = List.filled(setup.days, 0.0)
  var free_at = List.filled(setup.trucks, 0)
  for now in 0..setup.days * 1440 {
    for truck in 0..setup.trucks {
      is_working_hours = 360 <= now % 1440 < 960
      if is_working_hours and now >= free_at[truck] and run.rng.chance(0.02) {
        free_at[truck] = run.send(truck, now)
      }
    }

    for tank in 0..setup.tanks {
      run.read_level(tank, now)
      run.pass_minute(tank, now)
    }
  }

  run.world
}

fn stamp(minute: Int) -> Text {
  time.format(Moment.from_seconds(1_799_020_800 + minute * 60))
}

// Plans a trip to some of the tanks that have room, and returns when it ends.
fn Simulation.send(edit self, truck: Int, now: Int) -> Int {
  is_robbed = @rng.chance(@setup.theft_chance)
  stolen = if is_robbed { 3000 } else { 0 }
  var left = truck_liters - stolen, at = now
  for _ in 0..12 {
    edit tank = @tanks[@rng.below(@tanks.size)]
    room = (capacity - tank.liters).to_int() else panic("that's a small number")
    liters = min(left, min(room, @rng.between(2500, 9000))) / pump_rate * pump_rate
    if tank.pour.to > now or liters < 1500 { continue }

    at += @rng.between(10, 30)
    tank.pour = Pour { from: at, to: at + liters / pump_rate }
    at = tank.pour.to
    left -= liters
  }

  if at == now { return now }
  at += @rng.between(10, 30)
  @world.loads_csv.add("T{truck + 1},{stamp(now)},{stamp(at)},{truck_liters - left}\n")
  @world.poured_liters += truck_liters - left - stolen
  @world.load_count += 1
  if is_robbed { @world.robbed_lines.push(@world.load_count + 1) }
  at
}

fn Simulation.read_level(edit self, position: Int, now: Int) {
  edit tank = @tanks[position]
  if now < tank.next_reading { return }

  level = max(tank.liters / liters_per_cm + (@rng.float() - 0.5) * 1.6, 0.0)
  @world.readings_csv.add("W{position + 1},{stamp(now)},{level.to_fixed(1)}\n")
  usual = @setup.reading_minutes
  is_outage = @rng.chance(@setup.outage_chance * F64(usual) / 1440.0)
  tank.next_reading = now
    + if is_outage { @rng.between(180, 900) } else { @rng.between(usual / 2, usual * 3 / 2) }
}

fn Simulation.pass_minute(edit self, position: Int, now: Int) {
  edit tank = @tanks[position]
  if now % 60 == 0 { tank.mood = 0.6 + 0.8 * @rng.float() }
  if tank.pour.from <= now < tank.pour.to { tank.liters += F64(pump_rate) }
  if position == 0 and tank.liters > outlet_liters {
    tank.liters = max(tank.liters - leak_per_hour / 60.0, outlet_liters)
  }

  wanted = F64(usual_demand[now / 60 % 24]) * tank.crowd * tank.mood / 60.0
  @world.drawn_liters[now / 1440] += min(wanted, tank.liters - outlet_liters)
  if tank.liters - wanted > outlet_liters {
    tank.liters -= wanted
  } else {
    @world.dry_minutes += 1
    @world.unmet_liters += wanted - (tank.liters - outlet_liters)
    tank.liters = outlet_liters
  }
}
