# Reviews

## 2027-01-09, at 6ea06ff (after `stays_on`)
**No bug was found.** But the gaps that NOTES.md names for mounted plants can hurt one, so they're
listed here for the owner.

### For the owner to decide, worst first
1. **The recommended cloth can scorch a mounted plant that another cloth keeps safe** (NOTES.md,
   questions 1 and 2 together).

       {"air": [{"hour": 6, "celsius": 26, "humidity_percent": 90},
                {"hour": 13, "celsius": 32, "humidity_percent": 60},
                {"hour": 19, "celsius": 28, "humidity_percent": 80}],
        "shelves": [{"name": "Rail", "room": 1, "light": [0, 1800, 0], "breeze": [0.5, 1, 0.5]},
                    {"name": "Wall", "room": 1, "light": [0, 150, 0], "breeze": [0.2, 0.2, 0.2]}],
        "cloths": [{"name": "70%", "shade_percent": 70}],
        "plants": [
          {"name": "Phal", "pathway": "cam", "limit_celsius": 36, "leaf_width_cm": 8, "leaf_area_cm2": 400, "capacity": 14, "stays_on": "Rail"},
          {"name": "Vanda 1", "pathway": "cam", "limit_celsius": 43, "leaf_width_cm": 0.6, "leaf_area_cm2": 350, "capacity": 45},
          {"name": "Vanda 2", "pathway": "cam", "limit_celsius": 43, "leaf_width_cm": 0.6, "leaf_area_cm2": 350, "capacity": 45}]}

   It recommends `none`, gives the Rail's one place to Vanda 1, and lists Phal as unplaced at 40.0 °C.
   Under `70%` Phal stays, at 34.9 °C, but the plan doesn't say so. `none` wins by 2 plants to 1 only
   because it counts Phal's place as free. To follow the plan, you'd tear Phal off or let it scorch.
   The ticket does ask for the most plants placed. But it also says that a mounted plant "stays even if
   moving it would let one more plant be placed", and SPEC.md says "whatever the gain for the others".
   **Should keeping a mounted plant safe come first in choosing the cloth?**
2. **A shelf can get more plants than fit** (question 1). In examples/balcony.json, give Phalaenopsis
   `"stays_on": "Rail"`. It's unplaced, "and it can't be moved", yet two pots go on `Rail (2/2)`, which
   makes three plants in room for two. The same happens if it would only starve. The ticket says that
   it "takes one unit of room there". **Should it, even when it's unplaced?**
3. **An unplaced mounted plant has no say in the cloth, though it still hangs under it.** In the same
   file, give Jewel orchid (limit 34 °C) `"stays_on": "Rail"`. The advice changes from `30% white` to
   `none`, the worst for it: 39.2 °C, against 34.9 °C under `70% black`, which places as many plants.
   If the Rail's `room` is 0 too, as you might enter for a rail that takes no pots, the reason is just
   "Rail has no room", and nothing warns of the heat. **Should the plan spare such a plant, or at least
   always show its peak?**

### What was tried
- 1,500 random small balconies, with days, twin plants, mounted plants and shelves with no room, under
  each cloth. A separate program with the same formulas tried every arrangement. The places, cloth,
  peaks, growth, shares and water agreed, but for one leaf exactly at its limit, where the error was
  in the reviewer's rounding.
- 6,000 leaves in hot, calm air, against a search in steps of 0.005 °C. No hotter state was missed.
- 6,000 files with numbers at the ends of their ranges, with `--hours`. None panicked, hung or
  printed NaN.
- A byte order mark, CRLF, UTF-16, repeated keys, empty lists, a file that's empty, cut short or given
  twice, a link, a folder, a full disk and its own output as input. Names and `stays_on` with odd case,
  spaces, accents and control characters. Each got the right plan or a clear refusal.
- Size, with 24 hours: 2,000 plants on 20 shelves took 23 s, 5,000 on 5 took 11 s, and 500 on 200 took
  60 s. The time goes with plants times shelves. One blemish: "Placed 1700 of 2,000 plants" writes its
  two numbers differently.
