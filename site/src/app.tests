import test_tabs { css }
import ./helpers { desktop, open_page }

with test_tabs

test "random clicks and keys never break the page" {
  set_time_limit(180s)
  open_page("/", window: desktop, start: :after_drift).run_random_steps(30)
}

test "the hint only offers the old couple in the first two laps, and no zooming in the last" {
  set_time_limit(120s)
  zooming = "Scroll, or drag upward, to zoom past your ear."
  (address, hint) = each(
    ("/#2017", "{zooming} Click anyone or anything to trace it, such as the old couple."),
    ("/#2007", "{zooming} Click anyone or anything to trace it."),
    ("/#1947", "Click anyone or anything to trace it."),
  )

  tab = open_page(address, window: (900, 520))
  expect tab.texts(css(".hint")) == [hint]
  expect tab.is_visible("the old couple") == (address == "/#2017")
}
