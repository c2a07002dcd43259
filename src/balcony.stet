// What the collector enters, and how it's read. The ranges are wider than any real balcony needs,
// and are there to catch a number in the wrong unit.
import json { Json }
import scan
import unicode
import ./photosynthesis { Pathway }

pub type Name = Text where it.chars.any(c => is_legible(c) and not c.is_space()), "can't be blank"
pub type Hour = Int where 0 <= it <= 23
pub type Percent = F64 where 0.0 <= it <= 100.0, "must be 0 to 100"
pub type Celsius = F64 where -10.0 <= it <= 60.0, "must be -10 to 60 °C"
pub type Light = F64 where 0.0 <= it <= 3000.0, "must be 0 to 3000 µmol/m²/s (divide lux by 54)"
pub type Breeze = F64 where 0.0 <= it <= 50.0, "must be 0 to 50 m/s"
pub type Room = Int where it >= 0, "can't be negative"
pub type LeafWidth = F64 where 0.1 <= it <= 100.0, "must be 0.1 to 100 cm"
pub type LeafArea = F64 where 0.1 <= it <= 1e6, "must be 0.1 to 1000000 cm²"
pub type Absorptance = F64 where 0.1 <= it <= 1.0, "must be 0.1 to 1"
pub type Capacity = F64 where 1.0 <= it <= 200.0, "must be 1 to 200 µmol/m²/s"
pub type EnzymePeak = F64 where 15.0 <= it <= 45.0, "must be 15 to 45 °C"
pub type PoreSlope = F64 where 0.0 <= it <= 15.0, "must be 0 to 15"
pub type PoreOpening = F64 where 0.002 <= it <= 2.0, "must be 0.002 to 2 mol/m²/s"

pub data Air { hour: Hour, celsius: Celsius, humidity_percent: Percent }

// There's a light and a breeze for each of the air's hours, measured with no cloth up.
pub data Shelf { name: Name, room: Room, light: List<Light>, breeze: List<Breeze> }

pub data Cloth { name: Name, shade_percent: Percent, breeze_cut_percent: Percent? = none }

pub data Plant {
  name: Name,
  pathway: Pathway,
  limit_celsius: Celsius,
  leaf_width_cm: LeafWidth,
  leaf_area_cm2: LeafArea,
  capacity: Capacity,
  absorptance: Absorptance = 0.55,
  enzyme_peak_celsius: EnzymePeak = 35.0,
  pore_slope: PoreSlope = 3.0,
  max_pore_opening: PoreOpening = 0.2,
}

data Entries { air: List<Air>, shelves: List<Shelf>, plants: List<Plant>, cloths: List<Cloth>? }

Entries is Json

// The first of the cloths is `no_cloth`.
pub type Balcony {
  pub readonly air: List<Air>,
  pub readonly shelves: List<Shelf>,
  pub readonly plants: List<Plant>,
  pub readonly cloths: List<Cloth>,
} where air.size > 0, cloths.size > 0

pub const no_cloth = Cloth { name: "none", shade_percent: 0.0, breeze_cut_percent: 0.0 }

const usual_cloths: List<Cloth> = [
  Cloth { name: "30%", shade_percent: 30.0 },
  Cloth { name: "50%", shade_percent: 50.0 },
  Cloth { name: "70%", shade_percent: 70.0 },
  Cloth { name: "90%", shade_percent: 90.0 },
]

pub data Invalid { message: Text }

fn check_hours(air: [Air], shelves: [Shelf]) {
  for i in 1..air.size {
    if air[i].hour <= air[i - 1].hour {
      fail Invalid {
        message: "air: list each hour once and in order, but {air[i].hour} follows {air[i - 1].hour}",
      }
    }
  }

  for shelf in shelves {
    for (field, size) in [("light", shelf.light.size), ("breeze", shelf.breeze.size)] {
      if size != air.size {
        has = size.with_noun("value", "values")
        needs = air.size.with_noun("hour", "hours")
        fail Invalid { message: "shelf \"{shelf.name}\": {field} has {has}, but air lists {needs}" }
      }
    }
  }
}

// The plan shows every character that's unsafe to print as U+FFFD, or not at all.
fn is_legible(c: Char) -> Bool {
  not (unicode.is_default_ignorable(c) or c.is_unsafe_to_print() or c == '\u{fffd}')
}

// Names that would look alike in the plan have the same key, as do those that differ only in case.
fn name_key(name: Str) -> Text {
  var visible = ""
  for c in name.chars {
    if is_legible(c) {
      visible.push_char(if c.is_space() { ' ' } else { c })
    }
  }

  unicode.name_key(visible)
}

// The plan refers to everything by its name.
fn check_names(plural: Str, names: [Text]) {
  var seen = Set<Text>()
  for name in names {
    if not seen.add(name_key(name)) {
      fail Invalid { message: "two {plural} are named \"{name}\"" }
    }
  }
}

// `cloths` are those to try besides going without.
pub fn Balcony.new(air: [Air], shelves: [Shelf], plants: [Plant], cloths: [Cloth]) -> Balcony {
  // Nothing that was entered is dropped or changed, and going without comes before every cloth.
  claim if succeeds {
    identical(result.air, air)
      and identical(result.shelves, shelves)
      and identical(result.plants, plants)
      and identical(result.cloths, [no_cloth] + cloths)
  }

  if air.is_empty() { fail Invalid { message: "air: list at least one hour" } }
  if cloths.any(cloth => name_key(cloth.name) == no_cloth.name) {
    fail Invalid {
      message: "cloths: the name \"none\" is kept for going without, which is always tried",
    }
  }

  check_hours(air, shelves)
  check_names("shelves", shelves.map(shelf => shelf.name))
  check_names("plants", plants.map(plant => plant.name))
  check_names("cloths", cloths.map(cloth => cloth.name))

  var choices: List<Cloth> = [no_cloth]
  choices.extend(cloths)
  Balcony { air, shelves, plants, cloths: choices }
}

// Returns the position of the cloth with this name.
pub fn Balcony.find_cloth(self, name: Str) -> Size? {
  @cloths.find_where(cloth => name_key(cloth.name) == name_key(name))
}

fn explain(error: json.Error, text: Str) -> Text {
  reason = "{error.reason}"
  if reason.starts_with("line ") { return reason }  // An unknown field's reason says where it is.

  line = if error.offset is some(at) { "line {scan.position(text, at).line}: " } else { "" }
  subject = if error.path.is_empty() { "" } else { "{error.path}: " }
  "{line}{subject}{reason}"
}

// An unknown field is refused, since a misspelled trait would otherwise take its default.
pub fn parse(text: Str) -> Balcony {
  // All that the file lists is in the balcony.
  claim if succeeds {
    any json.decode_strict<Entries>(_, _, _) returned listed {
      identical(result.air, listed.air)
        and identical(result.shelves, listed.shelves)
        and identical(result.plants, listed.plants)
        and if listed.cloths is some(cloths) { identical(result.cloths[1..], cloths) }
    }
  }

  entries = json.decode_strict<Entries>(text, accepts_non_finite: false) catch e {
    fail Invalid { message: explain(e, text) }
  }

  Balcony.new(entries.air, entries.shelves, entries.plants, entries.cloths else usual_cloths)
}
