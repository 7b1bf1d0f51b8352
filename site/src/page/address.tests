// Links, in Chromium.
import test_tabs { BrowserTab, css, role, wait }
import ../helpers { choose, desktop, framing_of, laps_in, open_page, year }
import ../history/cast { Subject, subjects }
import ../history/laps { year_of }
import ../telescope/optics { whole_street }
import ./pixels { Pixel, sample }

with test_tabs

fn card(tab: BrowserTab) -> Text { tab.texts(css(".title")).join("") }

test "the address keeps up with a visit, and its link starts there and has the same close-up" {
  set_time_limit(5m)
  by_hand = open_page("/", window: desktop)
  for _ in 0..8 {
    expect by_hand.address() == "/"
    wait(500ms)
  }

  by_hand.click("the old couple")
  expect by_hand.address() == "/#2027/mabel,otto"
  by_hand.click("1967")
  by_hand.click("Look closer")
  wait(11s)
  expect by_hand.address() == "/#1967/mabel,otto/closer"
  close_up = framing_of(by_hand)
  for button in ["Untie Otto", "Untie Mabel"] { by_hand.click(button) }
  expect by_hand.address() == "/#1967"
  by_hand.resize(400, 400)
  by_hand.click("2027")
  wait(10s)
  expect by_hand.address() == "/"
  by_hand.close()

  tab = open_page("/#1967/mabel,otto/closer", window: desktop)
  expect card(tab) == "Otto aged 22" and tab.count(css(".thread")) == 2
  for _ in 0..30 {
    expect year(tab) == "1967" and laps_in(tab).is_near(6, 1e-5)
    wait(100ms)
  }

  expect framing_of(tab) == close_up and close_up != whole_street
}

test "a link to someone who isn't there yet waits to look closer until they are" {
  set_time_limit(120s)
  tab = open_page("/#1947/otto/closer")
  wait(2s)
  expect year(tab) == "1947" and framing_of(tab) == whole_street
  expect card(tab) == "Otto not here yet" and tab.is_visible("Whole street")
  tab.click("Go to the beginning")
  wait(6s)
  expect year(tab) == "1967" and framing_of(tab).power > 1
  expect tab.address() == "/#1967/otto/closer"
  collision = framing_of(tab)
  tab.reload()
  wait(2s)
  expect framing_of(tab) == collision
}

// The pictures a third of a second after it opens, and once any drift is over.
fn opening_of(address: Str) -> (List<Pixel>, List<Pixel>) {
  tab = open_page(address)
  tab.click("Hold still")
  wait(300ms)
  early = sample(tab)
  wait(4s)
  expect year(tab) == "2027" and tab.count(css(".thread")) == 0 and tab.address() == "/"
  pictures = (early, sample(tab))
  tab.close()
  pictures
}

test "an address with no party's year drifts in as the plain one does, but one with 2027 doesn't" {
  set_time_limit(180s)
  (whole_world, party) = opening_of("/")
  expect whole_world != party
  for address in ["/#1962/otto", "/#banana", "/#%"] {
    expect (address, opening_of(address)) == (address, (whole_world, party))
  }

  expect opening_of("/#2027") == (party, party)
}

test "a reload keeps the year and the streamers, but not the fold, the stillness or the music" {
  set_time_limit(120s)
  tab = open_page("/#1987")
  for subject in [Subject.thing(:tortoise), :building(:quiet_house), :thing(:tree), :thing(:pond)] {
    choose(tab, subject)
  }

  for button in ["Fold the card", "Hold still", "Music"] { tab.click(button) }
  expect tab.address() == "/#1987/mr-grimsbys-house,great-tree,sea"
  tab.reload()
  expect laps_in(tab).is_near(4, 1e-5) and card(tab) == "The Sea 10 years on"
  wait(1s)
  expect framing_of(tab) == whole_street and tab.count(css("[aria-pressed=true]")) == 0
  expect untie_each(tab) == ["The Sea", "The great tree", "Mr Grimsby's house"]
}

// Unties the streamers, and returns whose they were, from the newest.
fn untie_each(tab: BrowserTab) -> List<Text> {
  var titles = List<Text>()
  while tab.texts(css(".title h3")).first() is some(title) {
    tab.click("Untie {title}")
    titles.push(title)
  }

  titles
}

test "a mistyped link ties the last three names that it knows, and is corrected" {
  set_time_limit(120s)
  tab = open_page("/#1957/moon,nobody,otto,ida,moon,express-the-tortoise")
  expect year(tab) == "1957" and tab.address() == "/#1957/ida,moon,express-the-tortoise"
  expect untie_each(tab) == ["Express the tortoise", "The moon", "Ida"]
}

test "a link that ties nothing doesn't look closer, even once something is tied" {
  set_time_limit(120s)
  tab = open_page("/#1977/nobody/closer")
  expect year(tab) == "1977" and tab.count(css(".thread")) == 0 and tab.address() == "/#1977"
  choose(tab, :person(:otto))
  wait(1s)
  expect framing_of(tab) == whole_street and tab.address() == "/#1977/otto"
}

test "what comes before the # is left alone" {
  set_time_limit(120s)
  tab = open_page("/?from=a,friend#2027/mabel%2Cotto,%ff")
  expect tab.address() == "/?from=a,friend#2027/mabel,otto"
  tab.press("escape")
  expect tab.address() == "/?from=a,friend"
}

fn showing(tab: BrowserTab) -> (Text, List<Text>, Int, F64) {
  (tab.address(), tab.texts(css("header, section")), tab.count(css(".thread")), laps_in(tab))
}

test "for each of the 48, an address that's copied opens on the same party, card and close-up" {
  set_time_limit(15m)
  for subject in subjects {
    sender = open_page("/#{year_of(subject.beginning())}/moon", window: (400, 400))
    choose(sender, subject)
    sender.click("Look closer")
    wait(1.4s)
    (link, sent, close_up) = (sender.address(), showing(sender), framing_of(sender))
    sender.close()

    tab = open_page(link, window: (400, 400))
    wait(1.4s)
    expect showing(tab) == sent and framing_of(tab) == close_up and close_up != whole_street
    expect tab.texts(css(".title h3")) == [subject.title()]
    tab.close()
  }
}

// Watches each frame for a jump, and for a change of address.
fn expect_journey(tab: BrowserTab, address: Str, lap: F64) {
  var before = laps_in(tab)
  for _ in 0..(before - lap).abs().ceil().to_int_clamped() * 13 + 25 {
    wait(100ms)
    expect tab.address() == address and (laps_in(tab) - before).abs() < 0.1
    before = laps_in(tab)
  }

  expect before.is_near(lap, 1e-5)
}

test "a pasted address, Back and Forward each travel to just that place, and never by a jump" {
  set_time_limit(5m)
  tab = open_page("/", start: :held_still)
  tab.click("the old couple")
  tab.visit("/#2007/moon,ida/closer")
  expect laps_in(tab) == 0
  expect_journey(tab, "/#2007/moon,ida/closer", 2)
  close_up = framing_of(tab)
  expect card(tab) == "Ida aged 81" and close_up != whole_street

  tab.back()
  expect laps_in(tab).is_near(2, 1e-5) and framing_of(tab) == close_up
  expect_journey(tab, "/#2027/mabel,otto", 0)
  expect card(tab) == "Otto aged 82" and framing_of(tab) == whole_street

  tab.forward()
  expect_journey(tab, "/#2007/moon,ida/closer", 2)
  expect framing_of(tab) == close_up and untie_each(tab) == ["Ida", "The moon"]
}

test "a mangled address that's pasted in is corrected, whether or not it changes anything" {
  set_time_limit(180s)
  tab = open_page("/#2017/otto/closer")
  tab.visit("/#2017/nobody,otto,otto/closer/")
  expect tab.address() == "/#2017/otto/closer"
  for mangled in [
    "%",
    "%e2%82",
    "%00",
    "story",
    "#",
    "//",
    "\\",
    "<script>",
    "javascript:1",
    "🎂",
    ":~:text=Otto",
    "-1967",
    "1967,otto",
    "x".repeat(100_000),
  ] {
    tab.visit("/#2017/{mangled},otto")
    expect (mangled, tab.address().starts_with("/#2017")) == (mangled, true)
    tab.visit("/#{mangled}")
    expect (mangled, tab.address(), tab.count(css(".thread"))) == (mangled, "/", 0)
    wait(100ms)
  }

  expect_journey(tab, "/", 0)
}

test "an address takes over from a glide, a follow or a drag, and closes “Who's here”" {
  set_time_limit(180s)
  tab = open_page("/#2027/otto/closer")
  match each("Glide", "Follow the streamer", "Who's here", "drag") {
    "drag" => {
      tab.finger_down(css("canvas"), 400, 300)
      tab.finger_move(css("canvas"), 400, 150)
      wait(1s)
      tab.visit("/#2017/mabel")
      tab.finger_up()
    }
    button => {
      tab.click(button)
      wait(1s)
      tab.visit("/#2017/mabel")
    }
  }

  expect tab.count(css("dialog")) == 0
  expect tab.is_visible("Glide") and tab.is_visible("Follow the streamer")
  expect_journey(tab, "/#2017/mabel", 1)
}

test "an address that's pasted between two years goes to its party, though it's the same address" {
  set_time_limit(120s)
  tab = open_page("/#2017")
  tab.scroll_by(css("canvas"), 0, 270)
  wait(2s)
  expect laps_in(tab).is_near(1.3, 1e-4) and tab.address() == "/#2017"
  tab.visit("/#2017")
  expect_journey(tab, "/#2017", 1)
}

test "whatever steers it off the way to an address, the address then follows the heading" {
  set_time_limit(180s)
  tab = open_page("/#2017/otto", window: (900, 400))
  tab.visit("/#1947/otto")
  wait(300ms)
  tab.click(each("Glide", "Follow the streamer", "Who's here", "Zoom out"))
  for _ in 0..10 {
    expect tab.address() == "/#{year(tab)}/otto"
    wait(300ms)
  }
}

// The tab comes from another page, so that there's something behind the visit's first step.
fn arrive_at(address: Str) -> BrowserTab {
  tab = open_page("/?elsewhere", window: (900, 400))
  tab.visit(address)
  tab.set_frame_rate(10)
  tab
}

// Goes Back all the way, and returns each address that it passed, from the newest.
fn steps_back(tab: BrowserTab) -> List<Text> {
  var passed = List<Text>()
  while tab.address() != "/?elsewhere" {
    passed.push(tab.address())
    tab.back()
    wait(100ms)
  }

  passed
}

test "a glide and a scroll add no step to the history, and choosing another year adds one" {
  set_time_limit(5m)
  tab = arrive_at("/")
  choose(tab, :thing(:moon))
  tab.click("Glide")
  wait(32s)
  expect tab.address() == "/#1947/moon"
  tab.scroll_by(css("canvas"), 0, -630)
  wait(3s)
  expect laps_in(tab).is_near(7.3, 1e-4) and year(tab) == "1957"
  expect tab.address() == "/#1957/moon"
  tab.click("1997")
  expect_journey(tab, "/#1997/moon", 3)
  expect steps_back(tab) == ["/#1997/moon", "/#1957/moon"]
}

test "no other button or key adds a step, and nor does the year that's showing" {
  set_time_limit(5m)
  tab = arrive_at("/#2017/nobody,dot")
  for button in [
    "2017", "Go to the beginning", "Wren", "Look closer", "Whole street", "Follow the streamer",
    "Stop here", "Fold the card", "Open the card", "Zoom in", "Zoom out", "Untie Wren",
  ] {
    tab.click(role(:button, button))
    wait(2s)
  }

  for key in ["right", "left", "end", "g", "g", "c", "escape", "home"] {
    tab.press(key)
    wait(1s)
  }

  wait(3s)
  expect steps_back(tab) == ["/"]
}

test "Back undoes each choice of a year, however quickly they're made and undone" {
  set_time_limit(180s)
  tab = arrive_at("/#2017/otto/closer")
  tab.double_click("1947")
  wait(2s)
  tab.click("Mabel")
  tab.press_in("1967", "enter")
  tab.press_in("2007", "enter")
  tab.click("Whole street")
  for _ in 0..3 {
    tab.back()
    wait(1s)
  }

  expect_journey(tab, "/#2017/otto/closer", 1)
  expect card(tab) == "Otto aged 72" and framing_of(tab) != whole_street
  for _ in 0..3 {
    tab.forward()
    wait(1s)
  }

  expect steps_back(tab) == [
    "/#2007/otto,mabel",
    "/#1967/otto,mabel/closer",
    "/#1947/otto,mabel/closer",
    "/#2017/otto/closer",
  ]
}

test "a year that's chosen in a glide is undone to the one that was showing, and the keys still work" {
  set_time_limit(120s)
  tab = arrive_at("/#2027")
  tab.click("Glide")
  wait(3s)
  tab.click("2027")
  expect_journey(tab, "/", 0)
  tab.back()
  expect_journey(tab, "/#2017", 1)
  tab.press("right")
  wait(3s)
  expect steps_back(tab) == ["/#2007"]
}

test "the help mentions links" {
  set_time_limit(120s)
  tab = open_page("/")
  tab.click("Help")
  expect tab.has_text(css("dialog"), "a link to what you've found, copy the page's address")
}
