#!/bin/sh
# At every party, each close-up is the right size and is clear of the heading, card and controls.
# Run it from the project's top. It takes about half an hour.
for lap in 0 1 2 3 4 5 6 7 8; do
  answer=$(stet eval --for 20m site/src/page/closer.tests "faults_at($lap)" | head -n 1)
  echo "$answer"
  [ "$answer" = "faults_at($lap) => []" ] || exit 1
done
