import test_tabs { css, wait }
import ../helpers { laps_in, open_page }

with test_tabs

test "no key does its job again for being held down" {
  set_time_limit(120s)
  tab = open_page("/", start: :held_still)
  tab.click("2017")
  wait(3s)
  for command in with_aliases {
    key = if command.keys == "plus" { "+" } else { command.keys }
    tab.key_down(key)

    // This undoes whatever the press did.
    tab.click("2017")
    if tab.is_visible("the old couple") { tab.click("the old couple") }

    tab.key_repeat(key)
    tab.key_up(key)
    wait(200ms)
    expect (key, laps_in(tab).is_near(1, 1e-4), tab.count(css(".thread"))) == (key, true, 2)
  }
}
