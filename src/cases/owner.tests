// The owner's balcony and plants. The worked cases in this folder run the real command on them, and
// each case shows just what it changes.
import ../entries { Air, Cloth, DayEntry, Entries, Plant, ShelfEntry }
import ../samples { mounted_on }

pub const rail = ShelfEntry {
  name: "Rail",
  room: 2,
  light: [0.0, 500.0, 1800.0, 700.0, 0.0],
  breeze: [0.4, 0.8, 1.4, 1.2, 0.6],
}

pub const wall = ShelfEntry {
  name: "Wall",
  room: 2,
  light: [0.0, 100.0, 300.0, 200.0, 0.0],
  breeze: [0.2, 0.2, 0.4, 0.4, 0.2],
}

pub const dim_wall = ShelfEntry { ..wall, light: [0.0, 30.0, 90.0, 60.0, 0.0] }

pub const one_place_each: List<ShelfEntry> = [
  ShelfEntry { ..rail, room: 1 },
  ShelfEntry { ..wall, room: 1 },
]

pub const white_cloth = Cloth { name: "30% white", shade_percent: 30.0 }
pub const black_cloth = Cloth { name: "70% black", shade_percent: 70.0, breeze_cut_percent: 40.0 }

pub const vanda = Plant {
  name: "Vanda",
  pathway: :cam,
  limit_celsius: 43.0,
  leaf_width_cm: 0.6,
  leaf_area_cm2: 360.0,
  capacity: 45.0,
}

pub const cattleya = Plant {
  name: "Cattleya",
  pathway: :cam,
  limit_celsius: 38.5,
  leaf_width_cm: 6.0,
  leaf_area_cm2: 450.0,
  capacity: 22.0,
}

pub const jewel = Plant {
  name: "Jewel",
  pathway: :c3,
  limit_celsius: 34.5,
  leaf_width_cm: 3.5,
  leaf_area_cm2: 150.0,
  capacity: 10.0,
}

pub const masdevallia = Plant {
  name: "Masdevallia",
  pathway: :c3,
  limit_celsius: 33.0,
  leaf_width_cm: 2.0,
  leaf_area_cm2: 120.0,
  capacity: 12.0,
}

pub const dendrobium = Plant {
  name: "Dendrobium",
  pathway: :cam,
  limit_celsius: 41.0,
  leaf_width_cm: 4.0,
  leaf_area_cm2: 500.0,
  capacity: 30.0,
}

pub const spathoglottis = Plant {
  name: "Spathoglottis",
  pathway: :c3,
  limit_celsius: 40.0,
  leaf_width_cm: 6.0,
  leaf_area_cm2: 900.0,
  capacity: 35.0,
}

pub const phalaenopsis = Plant {
  name: "Phalaenopsis",
  pathway: :cam,
  limit_celsius: 36.0,
  leaf_width_cm: 8.0,
  leaf_area_cm2: 400.0,
  capacity: 14.0,
}

pub const monsoon = DayEntry {
  name: "Monsoon",
  days_per_year: 90,
  warmer_by_celsius: -3.0,
  light_percent: 40.0,
}

pub const heatwave = DayEntry {
  name: "Heatwave",
  days_per_year: 0,
  warmer_by_celsius: 1.5,
  breeze_percent: 50.0,
}

pub const base = Entries {
  air: [
    Air { hour: 6, celsius: 26.0, humidity_percent: 90.0 },
    Air { hour: 9, celsius: 28.0, humidity_percent: 80.0 },
    Air { hour: 13, celsius: 32.0, humidity_percent: 62.0 },
    Air { hour: 17, celsius: 31.0, humidity_percent: 68.0 },
    Air { hour: 20, celsius: 28.0, humidity_percent: 82.0 },
  ],
  shelves: [rail, wall],
  cloths: [white_cloth, black_cloth],
  plants: [vanda, cattleya, jewel, masdevallia],
}

// The one cloth that keeps the mounted plant cool enough leaves the wall too dark for the two pots.
pub const phalaenopsis_on_rail = Entries {
  ..base,
  shelves: [ShelfEntry { ..rail, room: 1 }, dim_wall],
  plants: [mounted_on("Rail", phalaenopsis), vanda, dendrobium],
}
