stet 56 sha384:658c0ceddce032c2ec93ad0d6c2df790ca35b82e3f3ce2910de0543e517042ed50e513aa28f6096ac7d51be6bb79e9c1

// The sites that the page may load from or send to. It checks each address against this as it runs (stet doc NEEDS, Pages).
limits site
  may connect to self

  // A year is the same whenever you return to it, since the code that works out its picture can't
  // reach the clock, random numbers, the browser or the state of the visit.
  only site/src/app, site/src/page/ may use ports, site/src/page/

ui site/
