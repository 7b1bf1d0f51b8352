#!/bin/sh
# At every party, each open card and the controls leave its own subject's knot clear.
# Run it from the project's top. It takes about ten minutes.
for lap in 0 1 2 3 4 5 6 7 8; do
  answer=$(stet eval --for 10m site/src/page/placing.tests "covered_at($lap)" | head -n 1)
  echo "$answer"
  [ "$answer" = "covered_at($lap) => []" ] || exit 1
done
