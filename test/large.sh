#!/bin/sh
# Plans for a whole nursery: 500 plants on 20 shelves, with 24 hours and the default cloths. It
# checks the printed plan against the three rules of SPEC.md, for one day, for a year of three, and
# then with mounted plants.
set -eu

awk 'BEGIN {
  printf "{\"air\": ["
  for (h = 0; h < 24; h++) {
    sun[h] = (h > 6 && h < 19) ? sin((h - 6.5) / 12 * 3.14159) : 0
    printf "%s{\"hour\": %d, \"celsius\": %.1f, \"humidity_percent\": %.0f}", h ? "," : "", h, 26 + 6 * sun[h], 90 - 30 * sun[h]
  }
  printf "], \"shelves\": ["
  for (s = 0; s < 20; s++) {
    light = breeze = ""
    for (h = 0; h < 24; h++) {
      light = light (h ? "," : "") int(sun[h] * 100 * (s + 1))
      breeze = breeze (h ? "," : "") (s * 7 + h) % 15 / 10
    }
    printf "%s{\"name\": \"S%d\", \"room\": 22, \"light\": [%s], \"breeze\": [%s]}", s ? "," : "", s, light, breeze
  }
  printf "], \"plants\": ["
  for (p = 0; p < 500; p++) {
    printf "%s{\"name\": \"P%d\", \"pathway\": \"%s\", \"limit_celsius\": %d, ", p ? "," : "", p, p % 2 ? "c3" : "cam", 31 + p % 13
    printf "\"leaf_width_cm\": %d, \"leaf_area_cm2\": 400, \"capacity\": %d}", 1 + p % 11, 8 + p % 37
  }
  print "]}"
}' > nursery.json

# Takes the plan's file, and the number of plants that it should place.
check_plan() {
  awk -v expected="$2" '
    function refuse(why) { print why; failed = 1 }
    /^S[0-9]/ {
      mentions[$3]++
      placed++
      if (++pots[$1] > 22) refuse($1 " is crowded")
      if ($4 > 31 + substr($3, 2) % 13) refuse($3 " is too hot")
    }
    /^P[0-9]/ { mentions[$1]++ }
    END {
      for (p = 0; p < 500; p++) if (mentions["P" p] != 1) refuse("P" p " should be listed once")
      if (placed != expected) refuse(placed " plants are placed, but " expected " should be")
      exit failed
    }
  ' "$1"
}

"$PROGRAM" nursery.json > plan
check_plan plan 440  # There is room for no more.

days='{"name": "Monsoon", "days_per_year": 90, "warmer_by_celsius": -3, "light_percent": 40},'
days=$days'{"name": "Heatwave", "days_per_year": 0, "warmer_by_celsius": 0.5}'
sed "s/]}\$/], \"days\": [$days]}/" nursery.json > year.json
"$PROGRAM" year.json > year

# The heatwave's air reaches 32.4 °C, which rules out the 78 plants whose limit is 31 or 32 °C.
check_plan year 422
[ "$(grep -c '^S[0-9].*(Heatwave)' year)" = 422 ]

# Each plant whose number ends in 0 is mounted on S0, and in 1 on S1, which is 50 for each.
sed 's/"name": "P[0-9]*\([01]\)",/& "stays_on": "S\1",/g' nursery.json > crowded.json
code=0
"$PROGRAM" crowded.json 2> refusal || code=$?
[ "$code" = 1 ]
grep -qF 'shelf "S0": room is 22, but stays_on puts 50 plants there' refusal

# Of those, just the ones below P220 are mounted, which is 22 for each.
sed -E 's/"name": "P(1?[0-9]?|2[01])([01])",/& "stays_on": "S\2",/g' nursery.json > mounted.json
"$PROGRAM" mounted.json > mounted

# They take all the room on those two shelves, though 6 of them are unplaced, and are on no other.
check_plan mounted 430
[ "$(grep -c '^S\([01]\) (22/22) .* P[0-9]*\1 .* stays$' mounted)" = 38 ]
[ "$(grep -c '^S[01] ' mounted)" = 38 ]
[ "$(grep -c "and it can't be moved" mounted)" = 6 ]
