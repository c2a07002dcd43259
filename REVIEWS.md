# Reviews

## 2027-01-09, at 6ea06ff (after `stays_on`)
**No bug was found.** But the gaps that NOTES.md names for mounted plants can hurt one, so they're
listed here for the owner.

### For the owner to decide, worst first
1. **The recommended cloth can scorch a mounted plant that another cloth keeps safe** (NOTES.md,
   questions 1 and 2 together).

       {"air": [{"hour": 6, "celsius": 26, "humidity_percent": 90},
                {"hour": 13, "celsius": 32, "humidity_percent": 60},
                {"hour": 19, "celsius": 28, "humidity_percent": 80}],
        "shelves": [{"name": "Rail", "room": 1, "light": [0, 1800, 0], "breeze": [0.5, 1, 0.5]},
                    {"name": "Wall", "room": 1, "light": [0, 150, 0], "breeze": [0.2, 0.2, 0.2]}],
        "cloths": [{"name": "70%", "shade_percent": 70}],
        "plants": [
          {"name": "Phal", "pathway": "cam", "limit_celsius": 36, "leaf_width_cm": 8, "leaf_area_cm2": 400, "capacity": 14, "stays_on": "Rail"},
          {"name": "Vanda 1", "pathway": "cam", "limit_celsius": 43, "leaf_width_cm": 0.6, "leaf_area_cm2": 350, "capacity": 45},
          {"name": "Vanda 2", "pathway": "cam", "limit_celsius": 43, "leaf_width_cm": 0.6, "leaf_area_cm2": 350, "capacity": 45}]}

   It recommends `none`, gives the Rail's one place to Vanda 1, and lists Phal as unplaced at 40.0 °C.
   Under `70%` Phal stays, at 34.9 °C, but the plan doesn't say so. `none` wins by 2 plants to 1 only
   because it counts Phal's place as free. To follow the plan, you'd tear Phal off or let it scorch.
   The ticket does ask for the most plants placed. But it also says that a mounted plant "stays even if
   moving it would let one more plant be placed", and SPEC.md says "whatever the gain for the others".
   **Should keeping a mounted plant safe come first in choosing the cloth?**
2. **A shelf can get more plants than fit** (question 1). In examples/balcony.json, give Phalaenopsis
   `"stays_on": "Rail"`. It's unplaced, "and it can't be moved", yet two pots go on `Rail (2/2)`, which
   makes three plants in room for two. The same happens if it would only starve. The ticket says that
   it "takes one unit of room there". **Should it, even when it's unplaced?**
3. **An unplaced mounted plant has no say in the cloth, though it still hangs under it.** In the same
   file, give Jewel orchid (limit 34 °C) `"stays_on": "Rail"`. The advice changes from `30% white` to
   `none`, the worst for it: 39.2 °C, against 34.9 °C under `70% black`, which places as many plants.
   If the Rail's `room` is 0 too, as you might enter for a rail that takes no pots, the reason is just
   "Rail has no room", and nothing warns of the heat. **Should the plan spare such a plant, or at least
   always show its peak?**

### What was tried
- 1,500 random small balconies, with days, twin plants, mounted plants and shelves with no room, under
  each cloth. A separate program with the same formulas tried every arrangement. The places, cloth,
  peaks, growth, shares and water agreed, but for one leaf exactly at its limit, where the error was
  in the reviewer's rounding.
- 6,000 leaves in hot, calm air, against a search in steps of 0.005 °C. No hotter state was missed.
- 6,000 files with numbers at the ends of their ranges, with `--hours`. None panicked, hung or
  printed NaN.
- A byte order mark, CRLF, UTF-16, repeated keys, empty lists, a file that's empty, cut short or given
  twice, a link, a folder, a full disk and its own output as input. Names and `stays_on` with odd case,
  spaces, accents and control characters. Each got the right plan or a clear refusal.
- Size, with 24 hours: 2,000 plants on 20 shelves took 23 s, 5,000 on 5 took 11 s, and 500 on 200 took
  60 s. The time goes with plants times shelves. One blemish: "Placed 1700 of 2,000 plants" writes its
  two numbers differently.

## 2027-01-09, at 2d10110 (a second look, where the first didn't)
**No bug was found.** The three questions above are still open. These further gaps are named in
README.md or NOTES.md, and each can hurt a plant. The inputs are changes to examples/balcony.json.

### For the owner to decide, worst first
1. **Hours that skip the afternoon get a plan with no warning.** Keep only hours 6, 12 and 20, which
   meets "list at least dawn to dusk. You may leave gaps". Phalaenopsis (limit 35 °C) goes on Middle,
   with a peak of 34.0 °C. With all the hours, it reaches 36.3 °C there at 14:00 under the same cloth.
   Even hours 3, 6, 8 and 10 alone are accepted: the afternoon counts as night, and the advice is `none`.
   **Should the plan warn of a long stretch of daytime with no listed hour?**
2. **A plant can starve for a whole season, and the plan doesn't say so.** Give Wall a `room` of 3 and
   Masdevallia a limit of 33 °C, and add the Monsoon of examples/year.json. The plan is `70% black`,
   with Vanda on Wall at 16.7 mg/day, 5% of its best. That's the year's mean, and on none of the 90
   monsoon days does it grow: make the Monsoon 365 days and have Vanda stay on Wall, and under that
   cloth it "wouldn't grow". No table gives growth by day. **Should the table of days name such plants?**
3. **"Too hot … at best" is said of a plant that a listed cloth keeps safe.** Give Rail a `room` of 0.
   The plan is `none`, and Jewel orchid is "too hot for its limit of 34 °C: at best 34.2 °C at 14:00 on
   Wall". With `--cloth "30% white"`, which places as many, it's on Wall at 33.7 °C and 100% of its best.
   The reason is about the plan's cloth, but doesn't say so, and you might give the plant away.
   **Should it say "under this cloth", or name one that would do?**

### What was tried
- 1,000 random balconies with no `stays_on`, against the program as it was before that field (77382f3).
  The output, with `--hours`, was the same to the byte.
- 1,000 more with mounted plants, up to 20 plants in all, and days with their own hours and cloths.
  Shuffling the plants, shelves, cloths and days changed no cloth's figures. Writing out a day's warmed
  and scaled numbers, or naming the recommended cloth, changed nothing. Each peak, and each in the table
  of days, agreed with `--hours --day` for every day. Entering the shown peaks as limits lost no plant.
- The formulas and their units, by reading them and redoing the algebra, since the first review's
  program shared them. No slip was seen.
- 20 odd command lines, 45 odd values (`null`, `2.0`, `1e400`, the largest `room`, days that add up to
  365 and 366), and 10,000 files with random typos. Each got a plan or a one-line refusal.
- Chinese, Tamil, Thai and emoji names, a cloth whose name starts with a dash, a slow pipe, and closed
  input and output.
- Size, with 24 hours: 365 days of their own weather for 40 plants on 6 shelves took 38 s, 90 cloths for
  100 plants on 10 took 7 s, and 6,000 plants on 3, half of them mounted, took 3 s, even when all alike.
- One blemish: "Of its best" leaves out a shelf whose `room` is 0, which neither README.md nor NOTES.md
  says. Vanda on Middle, with no cloth, shows 84%, but 100% once Rail's `room` is 0.
