// Reads a balcony from its JSON.
import json
import scan
import ./balcony { Balcony, keeps_shelves }
import ./days { is_filled_in }
import ./entries { Entries, Invalid, default_cloths }

fn explain(error: json.Error, text: Str) -> Text {
  reason = "{error.reason}"

  // An unknown field's reason gives its line. In a day it needs the path too, to say which day.
  if reason.starts_with("line ") {
    if error.path.starts_with("days[") and reason.cut_text(": ") is (place, some(why)) {
      return "{place}: {error.path}: {why}"
    }

    return reason
  }

  line = if error.offset is some(at) { "line {scan.position(text, at).line}: " } else { "" }
  subject = if error.path.is_empty() { "" } else { "{error.path}: " }
  "{line}{subject}{reason}"
}

// An unknown field is refused, since a misspelled trait would otherwise take its default.
pub fn parse(text: Str) -> Balcony {
  // All that the file lists is in the balcony.
  claim if succeeds {
    any json.decode_strict<Entries>(_, _, _) returned listed {
      identical(result.days[0].air, listed.air)
        and keeps_shelves(result, listed.shelves)
        and identical(result.plants, listed.plants)
        and (if listed.cloths is some(cloths) { identical(result.cloths[1..], cloths) })
        and if listed.days is some(days) {
          result.days.size == 1 + days.size and every at, entry in days {
            is_filled_in(result.days[1 + at], entry, listed.air, listed.shelves, result.cloths)
          }
        } else {
          result.days.size == 1
        }
    }
  }

  entries = json.decode_strict<Entries>(text, accepts_non_finite: false) catch e {
    fail Invalid { message: explain(e, text) }
  }

  Balcony.new(
    entries.air,
    entries.shelves,
    entries.plants,
    entries.cloths else default_cloths,
    entries.days else [],
  )
}
