// These go through the file, so that they also show where each name is checked.
import ./balcony_file { complaint_with, parse, sample }
import ./entries { find_cloth }

test "names have to tell things apart" {
  expect complaint_with("Jewel", "vanda ") == `two plants are named "vanda "`
  expect complaint_with(
    `"shelves": [`,
    `"shelves": [{"name": " RAIL", "room": 0, "light": [0, 0], "breeze": [0, 0]}, `,
  ) == `two shelves are named "Rail"`
  expect complaint_with(`"cloths": [`, `"cloths": [{"name": "green", "shade_percent": 1}, `)
    == `two cloths are named "Green"`
  expect complaint_with("Jewel", " ") == "line 10: plants[1].name: can't be blank"
  expect complaint_with("Green", "None").starts_with(`cloths: the name "none" is kept`)
}

// Text that's pasted from a chat often carries the direction mark U+200E.
test "a mark that can't be seen doesn't make a name" {
  expect complaint_with("Jewel", `Vanda\u200e`).starts_with("two plants are named")
  expect complaint_with("Jewel", `\u200e`) == "line 10: plants[1].name: can't be blank"
  expect complaint_with("Green", `none\u200e`).starts_with(`cloths: the name "none" is kept`)
  expect find_cloth(parse(sample.replace("Green", `Green\u200e`)).cloths, "Green") == 1
}

// What a reader sees of a name in one of the plan's tables.
fn as_seen(name: Str) -> Text {
  var seen = ""
  for c in unicode.format_table([[name]], []).chars {
    if c.is_space() { seen.push(' ') } else if unicode.char_width(c) > 0 { seen.push_char(c) }
  }

  seen.trim()
}

test "any names that are accepted can be seen, and told apart, in the plan" {
  oddities: List<Text> = [
    "",
    " ",
    `\t`,
    `\n`,
    `\u001b`,
    `\u00a0`,
    `\u00ad`,
    `\u200b`,
    `\u200e`,
    `\u202a`,
    `\u2028`,
    `\u3000`,
    `\ufe0f`,
    `\ufeff`,
    `\ufffd`,
  ]

  pattern = each("_", "_a", "a_", "a_b")
  first = pattern.replace("_", each(oddities))
  second = pattern.replace("_", each(oddities))
  balcony = parse(sample.replace("Vanda", first).replace("Jewel", second)) catch _ { return }
  names = balcony.plants.map(plant => as_seen(plant.name))
  expect not names.has("") and names[0] != names[1]
}

test "names that look different are accepted" {
  expect complaint_with("Jewel", each("Vandá", "Van da", "Vanda 2", "胡姬花", "🌸")) == "accepted"
}

test "a cloth is found by its whole name, whatever its case or outer spaces" {
  expect find_cloth(parse(sample).cloths, each("Green", " gREEN ")) == 1
  expect find_cloth(parse(sample).cloths, each("Gree", "Greens", "")) is none
}
