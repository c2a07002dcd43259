# Notes

## Open questions about the spec
- **What makes one plan better than another?** The spec doesn't say. The plan that places the most
  plants wins, and then the one whose plants come closest to their own best growth. So a heavy cloth
  can win by saving one plant while it slows all the others.
- **May a plant go where it's cool enough but would starve?** The spec asks for places that "feed
  each orchid", so no: it's listed as unplaced.
- **Is there one cloth, or one for each shelf?** The spec says "a shade cloth", so one cloth covers
  the whole balcony.

## Rules that must always hold
1. No plant is put where its solved leaf temperature passes its limit at any listed hour, whatever
   the gain for the others.
2. Each plant gets one place or is listed as unplaced.
3. No shelf holds more pots than it has room for.
4. No plant is put where it wouldn't grow.
5. No plant is left out if some arrangement could have placed more of them.
6. A leaf's temperature, pore opening and photosynthesis agree with each other, and a plant whose
   pores stay shut by day gets no cooling from them.
7. A peak temperature is never shown cooler than it was solved.
