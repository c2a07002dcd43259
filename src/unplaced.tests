// These read each reason as it's printed. report.tests also checks them on random balconies.
import ./entries { Cloth, DayEntry, Plant, ShelfEntry }
import ./planner
import ./reading { sections }
import ./report { describe, report_of }
import ./samples { heavy_cloth, moth, shelf_with, tropical_day, vanda }

test "each reason for leaving a plant out" {
  rail = shelf_with("Rail", 1, 1200.0)
  expect report_of([rail], [moth])
    .contains("too hot for its limit of 36 °C: at best 38.9 °C at 13:00 on Rail\n")
  expect report_of([rail, shelf_with("Cupboard", 1, 2.0)], [moth])
    .contains("it wouldn't grow on any shelf that's cool enough\n")
  expect report_of([rail], [vanda, Plant { ..vanda, name: "Twin" }])
    .contains("the shelves that suit it are full: Rail\n")
  expect report_of([ShelfEntry { ..rail, room: 0 }], [vanda]).contains("no shelf has any room\n")
  expect report_of([], [vanda]).contains("no shelf has any room\n")
}

test "a shelf with no room plays no part in the reason" {
  closed = shelf_with("Closed", 0, each(2.0, 250.0, 1100.0))
  shelves = [closed, shelf_with("Roof", 1, 2000.0), shelf_with("Rail", 1, 1200.0)]
  expect report_of(shelves, [moth])
    .contains("too hot for its limit of 36 °C: at best 38.9 °C at 13:00 on Rail\n")
  expect report_of([closed, shelf_with("Wall", 1, 250.0)], [moth, Plant { ..moth, name: "Twin" }])
    .contains("the shelves that suit it are full: Wall\n")
}

test "each reason for leaving out a mounted plant is about its own shelf, though another suits it" {
  (own, why) = each(
    (shelf_with("Own", 1, 1200.0), "too hot for its limit of 36 °C: 38.9 °C at 13:00 on Own"),
    (shelf_with("Own", 1, 2.0), "it wouldn't grow on Own"),
  )

  shelves = [shelf_with("Spare", 2, 250.0), own]
  expect report_of(shelves, [Plant { ..moth, stays_on: "own" }])
    .contains("  {why}, and it can't be moved\n")
}

// What the reason for this plant says of other cloths, if it's alone on a bright shelf.
fn ending_for(plant: Plant, cloths: [Cloth], cloth_at: Size = 0, days: [DayEntry] = []) -> Text? {
  balcony = Balcony.new(tropical_day, [shelf_with("Rail", 1, 1200.0)], [plant], cloths, days)
  row = sections(describe(balcony, planner.plan(balcony), cloth_at))[1][1]
  "{try row[1].cut_text("; ").1}"
}

const cool_grower = Plant { ..moth, limit_celsius: 30.0, stays_on: "Rail" }
const dusk = Cloth { name: "dusk", shade_percent: 99.9 }

test "the coolest cloth goes by the solved peaks, and is the first on a tie" {
  twin = Cloth { ..heavy_cloth, name: "twin" }
  expect ending_for(cool_grower, [heavy_cloth, twin]) == "coolest under heavy: 34.5 °C"
  expect ending_for(cool_grower, [heavy_cloth, twin], each(1, 2)) is none

  darker = Cloth { name: "darker", shade_percent: 70.001 }
  expect ending_for(cool_grower, [heavy_cloth, darker], each(0, 1))
    == "coolest under darker: 34.5 °C"
}

test "going without may be the coolest cloth for a mounted plant" {
  windbreak = Cloth { name: "windbreak", shade_percent: 0.0, breeze_cut_percent: 90.0 }
  expect ending_for(cool_grower, [windbreak], 1) == "coolest under none: 38.9 °C"
}

test "the coolest cloth may starve the plant, and its peak isn't rounded past the limit" {
  expect ending_for(Plant { ..cool_grower, limit_celsius: 32.05 }, [dusk])
    == "coolest under dusk: 32.05 °C"
}

test "no coolest cloth is named for a pot, for a plant that isn't too hot, or if none is cooler" {
  expect ending_for(Plant { ..cool_grower, stays_on: none }, [heavy_cloth]) is none

  blackout = Cloth { name: "blackout", shade_percent: 100.0 }
  expect ending_for(Plant { ..cool_grower, limit_celsius: 33.0 }, [dusk, blackout], 1) is none

  bare = DayEntry { name: "Bare", days_per_year: 0, cloth: "none" }
  expect ending_for(cool_grower, [heavy_cloth], each(0, 1), [bare]) is none
}
