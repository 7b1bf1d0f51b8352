#!/bin/sh
# At every party, each open card and the controls leave its own subject's knot clear.
# Run it from the project's top. It takes about ten minutes.
try() {
  for lap in 0 1 2 3 4 5 6 7 8; do
    call="covered_at($lap, :$1)"
    answer=$(stet eval --for 10m site/src/page/placing.tests "$call" | head -n 1)
    echo "$answer"
    [ "$answer" = "$call => []" ] || return 1
  done
}

try mouse &
try touch_screen
touch_status=$?
wait $! && exit $touch_status
