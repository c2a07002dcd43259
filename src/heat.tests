const strap = Blade { width_metres: 0.05, absorptance: 0.5 }
const noon = Exposure { light: 2100.0, breeze: 1.0, air_celsius: 30.0, humidity: 0.6 }

test "saturated air matches the steam tables" {
  expect saturation_pressure(20.0).is_near(2.339, 0.01)
  expect saturation_pressure(30.0).is_near(4.246, 0.01)
  expect saturation_pressure(40.0).is_near(7.384, 0.01)
}

// The leaf takes in 500 W. Each degree sheds 58.4 W to the breeze and about 12.7 W as radiation.
test "a dry leaf in full sun matches a sum done by hand" {
  expect strap.dry_celsius(noon).is_near(30.0 + 500.0 / 71.1, 0.02)
}

// At 18.3 degrees above the air, the leaf's own draft has a conductance of 0.05 × (18.3 / 0.036)^¼
// = 0.2374. Each degree sheds 13.9 W to that, and 13.4 W as radiation.
test "a dry leaf in still air matches a sum done by hand" {
  expect strap.dry_celsius(Exposure { ..noon, breeze: 0.0 }).is_near(30.0 + 500.0 / 27.3, 0.03)
}

// The pores and 1.086 of still air make 0.1689 in series, and the air is 1.697 kPa short.
test "evaporation matches a sum done by hand" {
  surface = strap.surface(noon, 30.0)
  expect surface.evaporation(0.2).is_near(0.00283, 0.00001)
  expect surface.surplus(0.2).is_near(500.0 - 124.5, 0.5)
}

test "with no breeze and no draft, only diffusion is left" {
  expect strap.surface(Exposure { ..noon, breeze: 0.0 }, 30.0).boundary.is_near(0.0109, 1e-9)
}

test "a cool leaf's draft takes over just where it's said to" {
  calm = Exposure { ..noon, breeze: each(0.0, 0.001, 0.02) }
  start = strap.downdraft_celsius(calm)
  without_draft = strap.surface(calm, 30.0).boundary
  expect start < 30.0 and strap.surface(calm, start + 1e-6).boundary == without_draft
  expect strap.surface(calm, start - 1e-6).boundary > without_draft
}

test "a dry leaf in the dark is as warm as the air" {
  expect strap.dry_celsius(Exposure { ..noon, light: 0.0, breeze: each(0.0, 3.0) }) == 30.0
}

test "a wider or darker leaf is hotter, and so is one in still air" {
  usual = strap.dry_celsius(noon)
  expect Blade { ..strap, width_metres: 0.15 }.dry_celsius(noon) > usual + 1.0
  expect Blade { ..strap, absorptance: 0.7 }.dry_celsius(noon) > usual + 1.0
  expect strap.dry_celsius(Exposure { ..noon, breeze: 0.0 }) > usual + 1.0
}
