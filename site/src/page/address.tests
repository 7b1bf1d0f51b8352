// Links, in Chromium.
import test_tabs { BrowserTab, TestColor, css, wait }
import ../helpers { framing_of, laps_in, open_link, year }
import ../telescope/optics { whole_street }

with test_tabs

fn card(tab: BrowserTab) -> Text { tab.texts(css(".title")).join("") }

fn sample(tab: BrowserTab) -> List<TestColor> {
  List.filled_by(60, i => tab.color_at(css("canvas"), F64(i % 10 * 49), F64(i / 10 * 70)))
}

test "a link starts at its party, and closes in as you would by hand" {
  set_time_limit(5m)
  by_hand = open_link("/", width: 1320, height: 820)
  by_hand.click("the old couple")
  by_hand.click("1967")
  by_hand.click("Look closer")
  wait(13s)
  close_up = framing_of(by_hand)
  by_hand.close()

  tab = open_link("/#1967/mabel,otto/closer", width: 1320, height: 820)
  expect card(tab) == "Otto aged 22" and tab.count(css(".thread")) == 2
  for _ in 0..30 {
    expect year(tab) == "1967" and laps_in(tab).is_near(6, 1e-5)
    wait(100ms)
  }

  expect framing_of(tab) == close_up and close_up != whole_street
}

test "a link to someone who isn't there yet waits to look closer until they are" {
  set_time_limit(120s)
  tab = open_link("/#1947/otto/closer")
  wait(2s)
  expect year(tab) == "1947" and framing_of(tab) == whole_street
  expect card(tab) == "Otto not here yet" and tab.is_visible("Whole street")
  tab.click("Go to the beginning")
  wait(6s)
  expect year(tab) == "1967" and framing_of(tab).power > 1
}

// The pictures a third of a second after it opens, and once any drift is over.
fn opening_of(address: Str) -> (List<TestColor>, List<TestColor>) {
  tab = open_link(address)
  tab.click("Hold still")
  wait(300ms)
  early = sample(tab)
  wait(4s)
  expect year(tab) == "2027" and tab.count(css(".thread")) == 0
  pictures = (early, sample(tab))
  tab.close()
  pictures
}

test "an address with no party's year drifts in as the plain one does, but one with 2027 doesn't" {
  set_time_limit(180s)
  (whole_world, party) = opening_of("/")
  expect whole_world != party
  for address in ["/#1962/otto", "/#banana", "/#%"] {
    expect (address, opening_of(address)) == (address, (whole_world, party))
  }

  expect opening_of("/#2027") == (party, party)
}
