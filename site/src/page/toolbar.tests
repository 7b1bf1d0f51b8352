import test_tabs { BoundingBox, BrowserTab, becomes_true, css, wait }
import ../art/stage
import ../helpers { desktop, laps_in, open_page, wait_for_lap, year }
import ../history/streamers { thread }
import ../telescope/optics { Eye, Point, Screen }
import ./pixels { pixels_at }

with test_tabs

// A line through the front row of dancers, and another up through the lens.
const dancers_and_lens = List.filled_by(40, i => Point(330 + F64(i) * 15, 640))
  + List.filled_by(20, i => Point(670, 170 + F64(i) * 15))

test "returning to a year finds it unchanged" {
  set_time_limit(120s)
  tab = open_page("/", window: desktop, start: :after_drift)
  tab.click("Hold still")
  wait(200ms)
  before = pixels_at(tab, dancers_and_lens)
  tab.click("2007")
  wait(4s)
  expect pixels_at(tab, dancers_and_lens) != before
  tab.click("2027")
  wait(5s)
  expect pixels_at(tab, dancers_and_lens) == before
}

test "someone who asks for less motion gets a still party, until they set it going" {
  set_time_limit(120s)
  tab = open_page("/", window: (1280, 800), start: :held_still)
  before = pixels_at(tab, dancers_and_lens)
  wait(500ms)
  expect pixels_at(tab, dancers_and_lens) == before
  tab.click("Hold still")
  wait(500ms)
  expect pixels_at(tab, dancers_and_lens) != before
}

test "a glide can be stopped, goes on to the picnic, and then turns for home" {
  set_time_limit(180s)
  tab = open_page("/", window: desktop, start: :after_drift)
  tab.resize(400, 400)
  tab.click("Glide")
  wait(3s)
  tab.click("Stop gliding")
  wait(4s)
  expect year(tab) == "2017"
  tab.press("g")
  expect becomes_true(30s, () => tab.is_visible("Glide home"))
  expect year(tab) == "1947"
  tab.click("Who's here")
  expect tab.texts(css(".choices"))[0] == "Ida Wilf"
  tab.click("Close")
  tab.click("Glide home")
  wait(3s)
  expect year(tab) == "1957"
}

test "anyone can be chosen from a list, and closing a dialog leaves their streamer tied" {
  set_time_limit(120s)
  tab = open_page("/", window: desktop, start: :after_drift)
  tab.click("Who's here")
  tab.press_in("Mr Grimsby", "enter")
  expect tab.texts(css(".title")) == ["Mr Grimsby aged 92"]
  tab.click("Help")
  expect tab.is_visible("How to look")
  tab.press("escape")
  expect not tab.is_visible("How to look") and tab.count(css(".thread")) == 1
}

test "“Who's here” keeps to 2017 if it's opened there on the way to 1947" {
  set_time_limit(120s)
  tab = open_page("/", start: :held_still)
  tab.click("1947")
  wait(1.8s)
  tab.set_frame_rate(60)
  wait_for_lap(tab, 1.4, step: 10ms)
  tab.click("Who's here")
  for _ in 0..12 {
    expect tab.texts(css("dialog h2")) == ["Who's here in 2017"]
    wait(250ms)
    tab.set_frame_rate(10)
  }

  expect laps_in(tab).is_near(1, 1e-5)
}

test "however the zoom is moving, “Who's here” keeps its list, and the zoom settles on that party" {
  set_time_limit(5m)
  tab = open_page("/", start: :held_still)
  tab.click("the old couple")

  // Each of these has all but reached the next year.
  match each(0..4) {
    0 => {
      tab.click("1947")
      wait(1.9s)
    }
    1 => {
      tab.click("Glide")
      wait(1.6s)
    }
    2 => {
      tab.click("Follow the streamer")
      wait(1.6s)
    }
    else => {
      tab.click("2017")
      wait(3s)
      tab.scroll_by(css("canvas"), 0, -900)
      wait(700ms)
    }
  }

  (shown, party) = (year(tab), laps_in(tab).round())
  tab.click("Who's here")
  listed = tab.texts(css("dialog"))
  expect tab.texts(css("dialog h2")) == ["Who's here in {shown}"]
  for pause in [100ms, 100ms, 200ms, 6s] {
    wait(pause)
    expect tab.texts(css("dialog")) == listed
  }

  expect laps_in(tab).is_near(party, 1e-5)
}

test "a stop can leave the zoom between two years, and “Who's here” then leaves it at rest" {
  set_time_limit(120s)
  tab = open_page("/", start: :held_still)
  tab.click("the old couple")
  (start, stop) = each(("Glide", "Stop gliding"), ("Follow the streamer", "Stop here"))
  tab.click(start)
  wait(1s)
  tab.click(stop)
  wait(2s)
  resting = laps_in(tab)
  tab.click("Who's here")
  wait(1s)
  expect 0.3 < resting < 0.5 and laps_in(tab) == resting
}

test "on a phone, the card, the years and the tools keep out of each other's way" {
  set_time_limit(120s)
  tab = open_page("/", window: desktop, start: :after_drift)
  (width, height) = each((360, 640), (800, 360), (400, 400))
  tab.resize(width, height)
  tab.click("the old couple")
  (story, years, tools) = (
    tab.bounding_box(css("section")),
    tab.bounding_box(css("nav")),
    tab.bounding_box(css(".tools")),
  )
  expect not story.overlaps(years) and not story.overlaps(tools)
  expect not tab.overflows_horizontally(css("nav"))
}

test "the music is off until it's asked for" {
  set_time_limit(120s)
  tab = open_page("/", window: desktop, start: :after_drift)
  for pressed in ["false", "true", "false"] {
    expect tab.attribute(css("[aria-label=Music]"), "aria-pressed") == pressed
    tab.click(css("[aria-label=Music]"))
    wait(500ms)
  }
}

test "steering by hand ends a glide at once" {
  set_time_limit(120s)
  tab = open_page("/", window: desktop, start: :after_drift)
  tab.click("Glide")
  expect tab.is_visible("Stop gliding")
  tab.click("1987")
  expect not tab.is_visible("Stop gliding")
}

// Those whose knot is within ten pixels of a control or the card, at any of their parties.
fn covered(tab: BrowserTab, width: Int, height: Int) -> List<Subject> {
  tab.resize(width, height)
  eye = Eye(Screen(F64(width), F64(height)), 0)
  controls = tab.bounding_boxes(css("section, nav, .tools button"))
  cast.subjects.filter(subject => thread(subject).any(lap => {
    piece = stage.piece_of(subject, lap, 0)
    knot = eye.project(piece.stance.place(piece.knot), 0)
    around = BoundingBox { x: knot.x - 10, y: knot.y - 10, width: 20, height: 20 }
    controls.any(control => control.overlaps(around))
  }))
}

test "on an upright phone, a tablet or a desktop, no control hides where a streamer is tied" {
  set_time_limit(120s)
  tab = open_page("/", start: :held_still)
  tab.click("the old couple")
  for (width, height) in [(360, 640), (390, 800), (768, 1024), (1024, 768), (1320, 820)] {
    expect (width, covered(tab, width, height)) == (width, [])
  }
}
