# Notes

## Open questions about the spec
- **What makes one plan better than another?** The spec doesn't say. The plan that places the most
  plants wins, and then the one whose plants come closest to their own best growth. So a heavy cloth
  can win by saving one plant while it slows all the others.
- **May a plant go where it's cool enough but would starve?** The spec asks for places that "feed
  each orchid", so no: it's listed as unplaced.
- **Is there one cloth, or one for each shelf?** The spec says "a shade cloth", so one cloth covers
  the whole balcony.
- **When is it day?** The spec doesn't say, but its balcony is in Singapore, where the sun is always
  up from 08:00 to 18:00. So a `cam` plant's pores are shut at those listed hours, however dark its
  shelf. Where days are shorter, that errs on the hot side.
- **Do pores that stay shut by day leak?** Real ones do, a little, but rule 6 allows no cooling from
  them. So a `cam` leaf loses no water at all by day. That errs on the hot side, by up to about
  0.3 °C in tropical weather, and understates the plant's water by about a tenth.
- **Is the textbook leaf hot enough for a real balcony?** Nothing is entered about the walls, so
  they're as warm as the air, and both faces of a leaf make the same draft. Either can err on the cool
  side. By hand, a wall that's 10 °C warmer adds about 1.5 °C in a light breeze, and an underside with
  half the draft adds about 2 °C in still air and full sun. The program adds no margin of its own.

## Rules that must always hold
1. No plant is put where its solved leaf temperature passes its limit at any listed hour, whatever
   the gain for the others.
2. Each plant gets one place or is listed as unplaced.
3. No shelf holds more pots than it has room for.
4. No plant is put where it wouldn't grow.
5. No plant is left out if some arrangement could have placed more of them.
6. A leaf's temperature, pore opening and photosynthesis agree with each other, and a plant whose
   pores stay shut by day gets no cooling from them.
7. A peak temperature is never shown cooler than it was solved.

## Other rules that a user would notice
- A leaf may reach its limit exactly. Only a hotter one passes it.
- If a leaf could settle at either of two temperatures, the hotter counts. That holds even if
  the least nudge would tip it out of the hotter one. They're sought in steps of at most 0.1 °C.
- Peaks are shown rounded up to a tenth of a degree, but never past a limit that they're within.
- It's day from 08:00 to 18:00, and at any other hour when a shelf's light before the cloth is at
  least 10 µmol/m²/s.
- For growth and water, a listed hour stands for itself and half of the gap to each listed neighbor.
  The time after the last listed hour and before the first is dark, with the mean of their weather.
- A `cam` plant grows by the lesser of what it stores at night and what the day's light can use. Its
  pores don't close when it has stored enough, so its water in dim light is overstated.
- Pots don't shade each other, and each takes up one unit of room.
- Of cloths that do equally well, the first listed wins, and going without comes before them all.
- The reason given for an unplaced plant is about the plan's cloth, and ignores shelves with no room.
- A file is refused if it has an unknown field, a number outside its physical range (the message gives
  the range), or two plants, shelves or cloths whose names differ only in case, outer spaces, the kind
  of space, or characters that can't be seen or printed. `--cloth` ignores those differences too.
