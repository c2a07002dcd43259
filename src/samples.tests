// A small balcony's parts, for the tests of several modules.
import ./balcony { Air, Cloth, Plant, Shelf }

pub const tropical_day: List<Air> = [
  Air { hour: 7, celsius: 26.0, humidity_percent: 90.0 },
  Air { hour: 10, celsius: 29.0, humidity_percent: 75.0 },
  Air { hour: 13, celsius: 32.0, humidity_percent: 60.0 },
  Air { hour: 18, celsius: 29.0, humidity_percent: 75.0 },
]

// A shelf for `tropical_day`, which gets this much light at 13:00.
pub fn shelf_with(name: Str, room: Size, light: F64, breeze: F64 = 0.5) -> Shelf {
  Shelf {
    name,
    room,
    light: [0.1 * light, 0.6 * light, light, 0.1 * light],
    breeze: [breeze, breeze, breeze, breeze],
  }
}

pub const vanda = Plant {
  name: "Vanda",
  pathway: :cam,
  limit_celsius: 42.0,
  leaf_width_cm: 2.0,
  leaf_area_cm2: 600.0,
  capacity: 40.0,
}

pub const moth = Plant {
  name: "Moth",
  pathway: :cam,
  limit_celsius: 36.0,
  leaf_width_cm: 8.0,
  leaf_area_cm2: 400.0,
  capacity: 14.0,
}

pub const jewel = Plant {
  name: "Jewel",
  pathway: :c3,
  limit_celsius: 34.0,
  leaf_width_cm: 4.0,
  leaf_area_cm2: 150.0,
  capacity: 10.0,
}

pub const heavy_cloth = Cloth { name: "heavy", shade_percent: 70.0 }
