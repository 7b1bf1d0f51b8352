#!/bin/sh
# At every party, each close-up is the right size and is clear of the heading, card and controls.
# Run it from the project's top. It takes about half an hour.
try() {
  for lap in 0 1 2 3 4 5 6 7 8; do
    call="faults_at($lap, :$1)"
    answer=$(stet eval --for 20m site/src/page/layout.tests "$call" | head -n 1)
    echo "$answer"
    [ "$answer" = "$call => []" ] || return 1
  done
}

try mouse &
try touch_screen
touch_status=$?
wait $! && exit $touch_status
