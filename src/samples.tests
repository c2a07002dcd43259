// A small balcony's parts, for the tests of several modules.
import random
import ./balcony { Balcony }
import ./days { ShelfWeather }
import ./entries { Air, Cloth, DayEntry, DayShelfEntry, Entries, Plant, ShelfEntry }

pub const tropical_day: List<Air> = [
  Air { hour: 7, celsius: 26.0, humidity_percent: 90.0 },
  Air { hour: 10, celsius: 29.0, humidity_percent: 75.0 },
  Air { hour: 13, celsius: 32.0, humidity_percent: 60.0 },
  Air { hour: 18, celsius: 29.0, humidity_percent: 75.0 },
]

// A shelf's weather for `tropical_day`, with this much light at 13:00.
pub fn weather_with(light: F64, breeze: F64 = 0.5) -> ShelfWeather {
  ShelfWeather {
    light: [0.1 * light, 0.6 * light, light, 0.1 * light],
    breeze: [breeze, breeze, breeze, breeze],
  }
}

pub fn shelf_with(name: Str, room: Size, light: F64, breeze: F64 = 0.5) -> ShelfEntry {
  weather = weather_with(light, breeze)
  ShelfEntry { name, room, light: weather.light, breeze: weather.breeze }
}

pub const vanda = Plant {
  name: "Vanda",
  pathway: :cam,
  limit_celsius: 42.0,
  leaf_width_cm: 2.0,
  leaf_area_cm2: 600.0,
  capacity: 40.0,
}

pub const moth = Plant {
  name: "Moth",
  pathway: :cam,
  limit_celsius: 36.0,
  leaf_width_cm: 8.0,
  leaf_area_cm2: 400.0,
  capacity: 14.0,
}

pub const jewel = Plant {
  name: "Jewel",
  pathway: :c3,
  limit_celsius: 34.0,
  leaf_width_cm: 4.0,
  leaf_area_cm2: 150.0,
  capacity: 10.0,
}

pub const heavy_cloth = Cloth { name: "heavy", shade_percent: 70.0 }

pub fn mounted_on(shelf: Str, plant: Plant) -> Plant { Plant { ..plant, stays_on: shelf } }

// No trait is left at its default.
pub fn random_plant(edit rng: random.Rng, name: Str) -> Plant {
  Plant {
    name,
    pathway: if rng.chance(0.5) { :c3 } else { :cam },
    limit_celsius: 32.0 + 8.0 * rng.float(),
    leaf_width_cm: 1.0 + 10.0 * rng.float(),
    leaf_area_cm2: 50.0 + 1000.0 * rng.float(),
    capacity: 8.0 + 40.0 * rng.float(),
    absorptance: 0.4 + 0.35 * rng.float(),
    enzyme_peak_celsius: 25.0 + 15.0 * rng.float(),
    pore_slope: 1.0 + 5.0 * rng.float(),
    max_pore_opening: 0.02 + 0.4 * rng.float(),
  }
}

// A small balcony on which the plants often compete, and some places are too hot or too dark.
// Half of them may have plants that are mounted on a shelf with room, whether or not it suits them.
pub fn random_file(seed: u64) -> Entries {
  var rng = random.new(seed)
  shelves = List.filled_by(rng.between(1, 3), at => {
    shelf_with("Shelf{at}", rng.below(3), 2200.0 * rng.float().powi(2), breeze: 2.0 * rng.float())
  })

  var plants = List.filled_by(rng.between(1, 5), at => random_plant(edit rng, "Plant{at}"))
  cloths = List.filled_by(rng.below(3), at => Cloth {
    name: "Cloth{at}",
    shade_percent: 100.0 * rng.float(),
  })

  if rng.chance(0.5) {
    var rooms_left: List<Int> = shelves.map(shelf => shelf.room)
    for edit plant in plants {
      at = rng.below(shelves.size)
      if rng.chance(0.6) and rooms_left[at] > 0 {
        plant.stays_on = shelves[at].name
        rooms_left[at] -= 1
      }
    }
  }

  Entries { air: tropical_day, shelves, plants, cloths }
}

// The balcony of `random_file(seed)`, with these days besides the usual one.
pub fn random_balcony(seed: u64, days: [DayEntry] = []) -> Balcony {
  file = random_file(seed)
  cloths = file.cloths else panic("a random file lists its cloths")
  Balcony.new(file.air, file.shelves, file.plants, cloths, days)
}

// A day for this balcony. It's often one of 0 a year, and may have its own hours or its own cloth.
pub fn random_day(edit rng: random.Rng, name: Str, balcony: Balcony) -> DayEntry {
  var day = DayEntry { name, days_per_year: if rng.chance(0.3) { 0 } else { rng.below(120) } }
  if rng.chance(0.6) { day.warmer_by_celsius = 5.0 * rng.float() - 3.0 }
  if rng.chance(0.5) { day.light_percent = 130.0 * rng.float() }
  if rng.chance(0.5) { day.breeze_percent = 200.0 * rng.float() }
  if rng.chance(0.3) {
    day.cloth = balcony.cloths[rng.below(balcony.cloths.size)].name
  }

  if rng.chance(0.3) {
    day.air = [Air { ..tropical_day[1], hour: 9 }, Air { ..tropical_day[2], hour: 15 }]
    day.shelves = balcony.shelves.reversed().map(shelf => DayShelfEntry {
      name: shelf.name,
      light: List.filled_by(2, _ => 2200.0 * rng.float().powi(2)),
      breeze: List.filled_by(2, _ => 2.0 * rng.float()),
    })
  }

  day
}

// Up to three days for `random_balcony(seed)`, and often none.
pub fn random_days(seed: u64) -> List<DayEntry> {
  balcony = random_balcony(seed)
  var rng = random.new(~seed)
  List.filled_by(rng.below(4), at => random_day(edit rng, "Day{at}", balcony))
}

pub fn random_year(seed: u64) -> Balcony { random_balcony(seed, random_days(seed)) }
