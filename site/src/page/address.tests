// Links, in Chromium.
import test_tabs { BrowserTab, TestColor, css, wait }
import ../helpers { choose, framing_of, laps_in, open_link, open_still_party, year }
import ../history/cast { Subject, subjects }
import ../history/laps { year_of }
import ../telescope/optics { whole_street }

with test_tabs

fn card(tab: BrowserTab) -> Text { tab.texts(css(".title")).join("") }

fn sample(tab: BrowserTab) -> List<TestColor> {
  List.filled_by(60, i => tab.color_at(css("canvas"), F64(i % 10 * 49), F64(i / 10 * 70)))
}

test "the address keeps up with a visit, and its link starts there and has the same close-up" {
  set_time_limit(5m)
  by_hand = open_link("/", width: 1320, height: 820)
  for _ in 0..8 {
    expect by_hand.address() == "/"
    wait(500ms)
  }

  by_hand.click("the old couple")
  expect by_hand.address() == "/#2027/mabel,otto"
  by_hand.click("1967")
  by_hand.click("Look closer")
  wait(11s)
  expect by_hand.address() == "/#1967/mabel,otto/closer"
  close_up = framing_of(by_hand)
  for button in ["Untie Otto", "Untie Mabel"] { by_hand.click(button) }
  expect by_hand.address() == "/#1967"
  by_hand.resize(400, 400)
  by_hand.click("2027")
  wait(10s)
  expect by_hand.address() == "/"
  by_hand.close()

  tab = open_link("/#1967/mabel,otto/closer", width: 1320, height: 820)
  expect card(tab) == "Otto aged 22" and tab.count(css(".thread")) == 2
  for _ in 0..30 {
    expect year(tab) == "1967" and laps_in(tab).is_near(6, 1e-5)
    wait(100ms)
  }

  expect framing_of(tab) == close_up and close_up != whole_street
}

test "a link to someone who isn't there yet waits to look closer until they are" {
  set_time_limit(120s)
  tab = open_link("/#1947/otto/closer")
  wait(2s)
  expect year(tab) == "1947" and framing_of(tab) == whole_street
  expect card(tab) == "Otto not here yet" and tab.is_visible("Whole street")
  tab.click("Go to the beginning")
  wait(6s)
  expect year(tab) == "1967" and framing_of(tab).power > 1
  expect tab.address() == "/#1967/otto/closer"
}

// The pictures a third of a second after it opens, and once any drift is over.
fn opening_of(address: Str) -> (List<TestColor>, List<TestColor>) {
  tab = open_link(address)
  tab.click("Hold still")
  wait(300ms)
  early = sample(tab)
  wait(4s)
  expect year(tab) == "2027" and tab.count(css(".thread")) == 0 and tab.address() == "/"
  pictures = (early, sample(tab))
  tab.close()
  pictures
}

test "an address with no party's year drifts in as the plain one does, but one with 2027 doesn't" {
  set_time_limit(180s)
  (whole_world, party) = opening_of("/")
  expect whole_world != party
  for address in ["/#1962/otto", "/#banana", "/#%"] {
    expect (address, opening_of(address)) == (address, (whole_world, party))
  }

  expect opening_of("/#2027") == (party, party)
}

test "a reload keeps the year and the streamers, but not the fold, the stillness or the music" {
  set_time_limit(120s)
  tab = open_link("/#1987")
  for subject in [Subject.thing(:tortoise), :building(:quiet_house), :thing(:tree), :thing(:pond)] {
    choose(tab, subject)
  }

  for button in ["Fold the card", "Hold still", "Music"] { tab.click(button) }
  expect tab.address() == "/#1987/mr-grimsbys-house,great-tree,sea"
  tab.reload()
  expect laps_in(tab).is_near(4, 1e-5) and card(tab) == "The Sea 10 years on"
  wait(1s)
  expect framing_of(tab) == whole_street and tab.count(css("[aria-pressed=true]")) == 0
  expect untie_each(tab) == ["The Sea", "The great tree", "Mr Grimsby's house"]
}

// Unties the streamers, and returns whose they were, from the newest.
fn untie_each(tab: BrowserTab) -> List<Text> {
  var titles = List<Text>()
  while tab.texts(css(".title h3")).first() is some(title) {
    tab.click("Untie {title}")
    titles.push(title)
  }

  titles
}

test "a mistyped link ties the last three names that it knows, and is corrected" {
  set_time_limit(120s)
  tab = open_link("/#1957/moon,nobody,otto,ida,moon,express-the-tortoise")
  expect year(tab) == "1957" and tab.address() == "/#1957/ida,moon,express-the-tortoise"
  expect untie_each(tab) == ["Express the tortoise", "The moon", "Ida"]
}

test "a link that ties nothing doesn't look closer, even once something is tied" {
  set_time_limit(120s)
  tab = open_link("/#1977/nobody/closer")
  expect year(tab) == "1977" and tab.count(css(".thread")) == 0 and tab.address() == "/#1977"
  choose(tab, :person(:otto))
  wait(1s)
  expect framing_of(tab) == whole_street and tab.address() == "/#1977/otto"
}

test "what comes before the # is left alone" {
  set_time_limit(120s)
  tab = open_link("/?from=a,friend#2027/mabel%2Cotto,%ff")
  expect tab.address() == "/?from=a,friend#2027/mabel,otto"
  tab.press("escape")
  expect tab.address() == "/?from=a,friend"
}

fn showing(tab: BrowserTab) -> (Text, List<Text>, Int, F64) {
  (tab.address(), tab.texts(css("header, section")), tab.count(css(".thread")), laps_in(tab))
}

test "for each of the 48, an address that's copied opens on the same party, card and close-up" {
  set_time_limit(10m)
  for subject in subjects {
    sender = open_link("/#{year_of(subject.beginning())}/moon", width: 400, height: 400)
    choose(sender, subject)
    sender.click("Look closer")
    wait(1.4s)
    (link, sent, close_up) = (sender.address(), showing(sender), framing_of(sender))
    sender.close()

    tab = open_link(link, width: 400, height: 400)
    wait(1.4s)
    expect showing(tab) == sent and framing_of(tab) == close_up and close_up != whole_street
    expect tab.texts(css(".title h3")) == [subject.title()]
    tab.close()
  }
}
