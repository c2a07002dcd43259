# Notes

## Open questions about the spec
1. **Should scorching a mounted plant count as worse than starving one?** For now each is just one
   mounted plant that isn't placed. So if one cloth scorches a mounted plant and another starves a
   second, the pots decide, and the first may be recommended. The reason then names the other cloth.

## Rules that must always hold
1. No plant is put where its solved leaf temperature passes its limit at any listed hour of any
   day, however rare, whatever the gain for the others.
2. Each plant gets one place or is listed as unplaced.
3. A shelf's pots and mounted plants, placed or not, never exceed its room.
4. No plant is put where it wouldn't grow over the year. It may lose weight on a dull day.
5. No plant is left out if some arrangement could have placed more of them, without moving a plant
   that has `stays_on` or placing fewer of those.
6. A leaf's temperature, pore opening and photosynthesis agree with each other, and a plant whose
   pores stay shut by day gets no cooling from them.
7. A peak temperature is never shown cooler than it was solved.
8. Adding a day of 0 a year never places more plants under any one cloth, nor in the recommended plan
   unless fewer mounted plants are then placed.
9. A file with no `days`, or an empty list, gets the plan and the output of its one day: no day is
   named, and there's no table of days.
10. A plant with `stays_on` is never put on another shelf. If it's safe and grows on its own under the
    plan's cloth, it's placed there.
11. No cloth places more mounted plants than the recommended one.
12. A file with no `stays_on` gets the cloth, places and figures that it would if there were no such field.

## Other rules that a user would notice
- Decided: the plan that places the most mounted plants wins, then the most plants in all, and then the
  one whose plants come closest to their own best growth. So a heavy cloth can win by saving one plant
  while it slows all the others, or by saving a mounted one while it leaves out any number of pots.
- Decided: a plant that would be cool enough but would starve is listed as unplaced.
- Decided: one cloth covers the whole balcony. A day's own cloth replaces it for that day.
- Decided: it's day from 08:00 to 18:00, however dark the shelf, and at any other hour when a shelf's
  light before the cloth is at least 10 µmol/m²/s. That's the light after a day's `light_percent`.
- Decided: pores that stay shut by day don't leak, so a `cam` leaf loses no water then. That errs on
  the hot side by up to about 0.3 °C, and understates the plant's water by about a tenth.
- Decided: there's no wall temperature and no built-in margin. Walls are as warm as the air, and both
  faces of a leaf make the same draft. By hand, a wall that's 10 °C warmer would add about 1.5 °C in a
  light breeze, and an underside with half the draft about 2 °C in still air and full sun.
- A leaf may reach its limit exactly. Only a hotter one passes it.
- If a leaf could settle at either of two temperatures, the hotter counts. That holds even if
  the least nudge would tip it out of the hotter one. They're sought in steps of at most 0.1 °C.
- A day is warned of in full if any of its listed hours differ from the usual day's, even at night. A day
  of 0 a year is warned of like any other.
- Peaks are shown rounded up to a tenth of a degree, but never past a limit that they're within.
- For growth and water, a listed hour stands for itself and half of the gap to each listed neighbor.
  The time after the last listed hour and before the first is dark, with the mean of their weather.
- A `cam` plant grows by the lesser of what it stores at night and what the day's light can use. Its
  pores don't close when it has stored enough, so its water in dim light is overstated.
- Pots don't shade each other, and each takes up one unit of room.
- Of cloths that do equally well, the first listed wins, and going without comes before them all.
- The reason given for an unplaced plant ignores shelves whose `room` is 0. For a plant with `stays_on`,
  it's about that shelf alone. A shelf that mounted plants fill is full, even if they're unplaced.
- The coolest cloth for a mounted plant goes by the solved peaks, so it may be shown with the same tenth
  as the plan's. On a tie it's the first in the table. It's named even if it would starve the plant.
- Each day is solved alone, with its own night. Growth and water are the means of the days, weighted
  by days per year, and `usual` has what the others leave of 365, which may be 0.
- Of days with the same peak, `usual` is named, and then the one that's listed first.
- The plant that's nearest its limit on a day goes by the solved peaks, before they're rounded. On a
  tie it's the one that comes first in the file.
- A day's warmed or scaled numbers are rounded to nine decimals, so that 32.1 °C and 1.2 °C warmer is
  just what entering 33.3 °C would be. A warming of 0 or a scale of 100% changes nothing at all.
- A shelf that a day lists with neither `light` nor `breeze` is refused.
- `--day usual` works in any file, even one with no `days`.
- A file is refused if it has an unknown field, a number outside its physical range (the message gives
  the range), or two plants, shelves, cloths or days whose names differ only in case, outer spaces, the
  kind of space, or characters that can't be seen or printed. `--cloth`, `--day`, `stays_on` and a
  day's shelves and cloth are looked up without regard to those differences.
