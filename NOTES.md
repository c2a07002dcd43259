# Notes

## Rules that must always hold
1. No plant is put where its solved leaf temperature passes its limit at any listed hour of any
   day, however rare, whatever the gain for the others. A leaf may reach its limit exactly.
2. Each plant gets one place or is listed as unplaced.
3. A shelf's pots and mounted plants, placed or not, never exceed its room.
4. No plant is put where it wouldn't grow over the year. If it gains over the year, it may lose weight
   for a day or for a whole season, and the plan makes no remark on that.
5. A mounted plant is never put on another shelf, and is placed on its own if it's safe and grows there.
   Within these rules, the plan places the most mounted plants, then the most plants in all, and then
   brings them closest to their own best growth. That order decides the recommended cloth as well as
   the places under any one cloth. A scorched mounted plant and a starved one count the same.
6. Adding a day of 0 a year never places more plants under any one cloth, nor in the recommended plan
   unless fewer mounted plants are then placed.
7. A leaf's temperature, pore opening and photosynthesis agree with each other.
8. A `cam` plant's pores are shut by day, and it gets no cooling from them. It's day from 08:00 to
   18:00, however dark the shelf, and at any other hour when the shelf's light is at least
   10 µmol/m²/s. That's the light after a day's `light_percent`, and before the cloth.
9. A peak temperature is never shown cooler than it was solved. It's rounded up to a tenth of a degree,
   but never past a limit that it's within.

## Other rules that a user would notice

### The leaf
- If a leaf could settle at either of two temperatures, the hotter counts. That holds even if
  the least nudge would tip it out of the hotter one. They're sought in steps of at most 0.1 °C.
- A `cam` leaf's shut pores don't even leak by day. That errs on the hot side by up to about 0.3 °C,
  and understates the plant's water by about a tenth.
- A `cam` plant grows by the lesser of what it stores at night and what the day's light can use. Its
  pores don't close when it has stored enough, so its water in dim light is overstated.
- There's no built-in margin for a warm wall, and both faces of a leaf make the same draft. By hand, a
  wall that's 10 °C warmer than the air would add about 1.5 °C in a light breeze, and an underside with
  half the draft about 2 °C in still air and full sun.
- Plants don't shade each other.

### Hours and days
- For growth and water, a listed hour stands for itself and half of the gap to each listed neighbor.
  The time after the last listed hour and before the first is dark, with the mean of their weather.
- Each day is solved alone, with its own night. The others may leave `usual` 0 days a year.
- A day's warmed or scaled numbers are rounded to nine decimals, so that 32.1 °C and 1.2 °C warmer is
  just what entering 33.3 °C would be. A warming of 0 or a scale of 100% changes nothing at all.
- A day is warned of in full if any of its listed hours differ from the usual day's, even at night. A day
  of 0 a year is warned of like any other.
- If `days` is missing or empty, no day is named and there's no table of days. `--day usual` still works.

### Ties
- Of cloths that do equally well, the first listed wins, and going without comes before them all.
- The coolest cloth for a mounted plant goes by the solved peaks, so it may be shown with the same tenth
  as the plan's. On a tie it's the first in the table. It's named even if it would starve the plant.
- The plant that's nearest its limit on a day goes by the solved peaks, before they're rounded. On a
  tie it's the one that comes first in the file.

### Refusals and names
- A file is refused if it has an unknown field, a number outside its physical range (the message gives
  the range), or a day that lists a shelf with neither `light` nor `breeze`.
- Names count as the same if they differ only in case, outer spaces, the kind of space, or characters
  that can't be seen or printed. Two plants, shelves, cloths or days with the same name are refused.
  `--cloth`, `--day`, `stays_on` and a day's shelves and cloth are looked up by the same rule.
