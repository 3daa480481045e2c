#!/bin/sh
# Runs the built program, $PROGRAM, on very large jobs, and with a full disk.
set -eu

# Plans one item's pieces in a semi-trailer, and checks the exit code and the first line. A fifth
# argument adds fields to the truck.
expect_plan() {
  cat > job.json <<JOB
{"truck": {"length_cm": $1, "width_cm": 250, "height_cm": 270, "max_load_kg": 20000${5:-}},
 "stops": ["Ames"], "items": [$2]}
JOB
  code=0
  timeout 120 "$PROGRAM" job.json --effort 1 > out || code=$?
  if [ "$code" != "$3" ] || [ "$(head -n 1 out)" != "$4" ]; then
    echo "expected $3 and '$4', but got $code and '$(head -n 1 out)'"
    exit 1
  fi
}

cartons() {
  echo "{\"name\": \"$1\", \"stop\": \"Ames\", \"count\": 10000, \"weight_kg\": 1,
    \"length_cm\": $2, \"width_cm\": $3, \"height_cm\": $4, \"max_pressure_kg_m2\": $5}"
}

expect_plan 1600 "$(cartons carton 20 25 18 1000)" 0 \
  'COMPLETE PLAN: 10,000 pieces loaded, none left out.'

expect_plan 1600 "$(cartons carton 20 25 18 1000)" 0 \
  'COMPLETE PLAN: 10,000 pieces loaded, none left out.' \
  ', "door": {"width_cm": 200, "height_cm": 200}, "fixtures": [{"name": "well", "cab_cm": 1200,
    "left_cm": 0, "length_cm": 100, "width_cm": 25, "height_cm": 18, "max_pressure_kg_m2": 1000}]'

halves="$(cartons marked 20 25 18 '1000, "last_on": true'), $(cartons carton 20 25 18 1000)"
expect_plan 1600 "$(echo "$halves" | sed 's/"count": 10000/"count": 5000/')" 0 \
  'COMPLETE PLAN: 10,000 pieces loaded, none left out.'
[ "$(tail -n 1 out)" = "   First off: $(seq -s ', ' -f '#%g' 5001 10000)" ]

# These can only go two high, so there are thousands of tops that refuse every piece.
expect_plan 1000 "$(cartons carton 10 10 10 100)" 1 \
  'PARTIAL PLAN: 5,000 pieces loaded, 5,000 NOT LOADED.'

# Pieces that have no hope of fitting mustn't keep the search from ending.
many=$(for n in $(seq 99); do cartons "crate $n" 250 250 270 0; echo ,; done)
expect_plan 250 "$many $(cartons crate 250 250 270 0)" 1 \
  'PARTIAL PLAN: 1 piece loaded, 999,999 NOT LOADED.'

# The largest numbers that a file may have don't overflow.
giant='"stop": "Ames", "length_cm": 5000, "width_cm": 5000, "height_cm": 1000,
  "max_pressure_kg_m2": 100000000'
"$PROGRAM" - > out <<JOB
{"truck": {"length_cm": 5000, "width_cm": 5000, "height_cm": 5000, "max_load_kg": 1000000},
 "stops": ["Ames"],
 "items": [{"name": "a", "weight_kg": 0, "count": 4, $giant},
           {"name": "b", "weight_kg": 1000000, $giant}]}
JOB
grep -q '^COMPLETE PLAN: 5 pieces' out

# Nor do they when the weight has to be split between two supports.
"$PROGRAM" - > out <<JOB
{"truck": {"length_cm": 5000, "width_cm": 5000, "height_cm": 3000, "max_load_kg": 1000000},
 "stops": ["Ames", "Boone"],
 "items": [{"name": "a", "weight_kg": 499999.999, "count": 2, $giant},
           {"name": "half", "weight_kg": 0, "count": 2, "stop": "Boone", "length_cm": 2500,
            "width_cm": 5000, "height_cm": 1000, "max_pressure_kg_m2": 400}]}
JOB
grep -q '^3  a .* #1, #2$' out

# Nor do they on a fixture.
"$PROGRAM" - > out <<JOB
{"truck": {"length_cm": 5000, "width_cm": 5000, "height_cm": 5000, "max_load_kg": 1000000,
           "fixtures": [{"name": "deck", "cab_cm": 0, "left_cm": 0, "length_cm": 5000,
                         "width_cm": 5000, "height_cm": 4000, "max_pressure_kg_m2": 100000000}]},
 "stops": ["Ames"], "items": [{"name": "a", "weight_kg": 1000000, $giant}]}
JOB
grep -q '^1  a .* deck$' out

# A plan that can't be written mustn't pass for a complete one, or a partial one.
if [ -w /dev/full ]; then
  code=0
  "$PROGRAM" job.json --effort 0 > /dev/full 2> errors || code=$?
  [ "$code" = 3 ]
  grep -q "^loadplan: the plan wasn't written in full" errors
fi
