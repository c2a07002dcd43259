// What the collector enters. The ranges are wider than any real balcony needs, and are there to
// catch a number in the wrong unit.
import json { Json }
import ./names { Name, is_same_name, name_key }
import ./photosynthesis { Pathway }

pub const days_in_year = 365

pub type Hour = Int where 0 <= it <= 23
pub type Percent = F64 where 0.0 <= it <= 100.0, "must be 0 to 100"
pub type Celsius = F64 where -10.0 <= it <= 60.0, "must be -10 to 60 °C"
pub type Light = F64 where 0.0 <= it <= 3000.0, "must be 0 to 3000 µmol/m²/s (divide lux by 54)"
pub type Breeze = F64 where 0.0 <= it <= 50.0, "must be 0 to 50 m/s"
pub type Room = Int where it >= 0, "can't be negative"
pub type LeafWidth = F64 where 0.1 <= it <= 100.0, "must be 0.1 to 100 cm"
pub type LeafArea = F64 where 0.1 <= it <= 1e6, "must be 0.1 to 1000000 cm²"
pub type Absorptance = F64 where 0.1 <= it <= 1.0, "must be 0.1 to 1"
pub type Capacity = F64 where 1.0 <= it <= 200.0, "must be 1 to 200 µmol/m²/s"
pub type EnzymePeak = F64 where 15.0 <= it <= 45.0, "must be 15 to 45 °C"
pub type PoreSlope = F64 where 0.0 <= it <= 15.0, "must be 0 to 15"
pub type PoreOpening = F64 where 0.002 <= it <= 2.0, "must be 0.002 to 2 mol/m²/s"
pub type DaysPerYear = Int where 0 <= it <= days_in_year
pub type Warming = F64 where -20.0 <= it <= 20.0, "must be -20 to 20 °C"
pub type Scale = F64 where 0.0 <= it <= 200.0, "must be 0 to 200"

pub data Air { hour: Hour, celsius: Celsius, humidity_percent: Percent }

// What's the same of a shelf on every day. Each `Day` has its own light and breeze for it.
pub data Shelf { name: Name, room: Room }

// A shelf as it's entered, with its light and breeze on the usual day.
pub data ShelfEntry { name: Name, room: Room, light: List<Light>, breeze: List<Breeze> }

pub data Cloth { name: Name, shade_percent: Percent, breeze_cut_percent: Percent? = none }

pub const no_cloth = Cloth { name: "none", shade_percent: 0.0, breeze_cut_percent: 0.0 }

// The cloths that are tried if the file has no list of its own.
pub const default_cloths: List<Cloth> = [
  Cloth { name: "30%", shade_percent: 30.0 },
  Cloth { name: "50%", shade_percent: 50.0 },
  Cloth { name: "70%", shade_percent: 70.0 },
  Cloth { name: "90%", shade_percent: 90.0 },
]

// Returns the position of the cloth with this name.
pub fn find_cloth(cloths: [Cloth], name: Str) -> Size? {
  cloths.find_where(cloth => is_same_name(cloth.name, name))
}

pub data Plant {
  name: Name,
  pathway: Pathway,
  limit_celsius: Celsius,
  leaf_width_cm: LeafWidth,
  leaf_area_cm2: LeafArea,
  capacity: Capacity,
  absorptance: Absorptance = 0.55,
  enzyme_peak_celsius: EnzymePeak = 35.0,
  pore_slope: PoreSlope = 3.0,
  max_pore_opening: PoreOpening = 0.2,
  stays_on: Text? = none,  // the name of the shelf that it's mounted on, or none if it's a pot
}

// What another kind of day changes on one shelf.
pub data DayShelfEntry { name: Name, light: List<Light>? = none, breeze: List<Breeze>? = none }

// Another kind of day, as it's entered. What it leaves out is as on the usual day.
pub data DayEntry {
  name: Name,
  days_per_year: DaysPerYear,
  air: List<Air>? = none,
  shelves: List<DayShelfEntry> = [],
  warmer_by_celsius: Warming = 0.0,
  light_percent: Scale = 100.0,
  breeze_percent: Scale = 100.0,
  cloth: Text? = none,
}

// All that a file holds.
pub data Entries {
  air: List<Air>,
  shelves: List<ShelfEntry>,
  plants: List<Plant>,
  cloths: List<Cloth>? = none,
  days: List<DayEntry>? = none,
}

Entries is Json

// A mistake in what was entered.
pub data Invalid { message: Text }

// The plan refers to everything by its name.
pub fn check_names(plural: Str, names: [Text]) {
  var seen = Set<Text>()
  for name in names {
    if not seen.add(name_key(name)) {
      fail Invalid { message: "two {plural} are named \"{name}\"" }
    }
  }
}
