// Steps and questions that the page tests share.
import test_tabs { BrowserTab, css, open_blank_tab, role, wait }
import ./rules/rope { Line }

// A low frame rate keeps a whole day quick to play.
pub fn open_with(saved_text: Str, has_touch_screen: Bool = false) -> BrowserTab {
  tab = open_blank_tab()
  if has_touch_screen { tab.add_touch_screen() }
  tab.store(:local, "lines-across-the-courtyard", saved_text)
  tab.visit("/")
  tab.set_frame_rate(5)
  tab
}

// Sound would move a test from the simulated browser to Chromium, which is much slower.
pub fn start(
  weekday: Str = "monday",
  has_sound: Bool = false,
  has_touch_screen: Bool = false,
) -> BrowserTab {
  tab = open_with("\{\"has_sound\": {has_sound}}", has_touch_screen: has_touch_screen)
  tab.click(css("#play-{weekday}"))
  tab
}

pub fn set_pace(tab: BrowserTab, pace: Str) {
  for button in ["Pause and help", pace, "Carry on"] { tab.click(button) }
}

pub fn clock(tab: BrowserTab) -> Text { tab.texts(css("[role=timer] strong")).join("") }

fn in_minutes(time: Str) -> Int {
  (hours, minutes) = time.cut(':')
  (some(hour), some(minute)) = (hours.to_int(), minutes?.to_int()) else panic("{time} isn't a time")
  60 * hour + minute
}

// No pace gets through a minute of the day sooner than this.
const shortest_minute = 200ms

// Waits until the clock first shows a time. It seldom looks, since that's slow in Chromium.
pub fn wait_until(tab: BrowserTab, time: Str) {
  for _ in 0..100 {
    to_go = in_minutes(time) - in_minutes(clock(tab))
    if to_go == 0 { return }
    wait(shortest_minute * max(to_go - 1, 1))
  }

  panic("the clock never showed {time}")
}

// The courtyard stays up for two seconds after sunset, or less at the brisk pace.
pub fn wait_until_evening(tab: BrowserTab) {
  wait_until(tab, "18:00")
  wait(2500ms)
}

pub fn loads(tab: BrowserTab) -> List<Text> { tab.texts(css(".load")) }

pub fn notices(tab: BrowserTab) -> List<Text> {
  tab.texts(css(".toast")).map(it => it.replace(" ×", ""))
}

pub fn pins_on(tab: BrowserTab, id: Int) -> Int { tab.count(css("#hung-{id} .pin")) }

pub fn red_line(tab: BrowserTab) -> Line {
  id = tab.attribute(css(".current"), "id") else panic("the red line has no id")
  Line.all.first_where(line => id == "line-{line.name}") else panic("{id} isn't a line")
}

pub fn press_times(tab: BrowserTab, key: Str, times: Int) {
  for _ in 0..times { tab.press(key) }
}

// Clicks garments in their baskets' cards, and lets the reeling finish.
pub fn choose(tab: BrowserTab, ids: [Int]) {
  for id in ids { tab.click(css("#garment-{id}")) }
  wait(800ms)
}

// Friday at 10:30, with all five of Juno's garments on the middle line.
pub fn junos_wash() -> BrowserTab {
  tab = start(weekday: "friday")
  wait_until(tab, "9:50")
  tab.click("Middle")
  choose(tab, [7, 8, 9, 10, 11])
  wait_until(tab, "10:30")
  tab
}

pub fn courtyard() -> Text { role(:img, "The courtyard") }

// The tests say where laundry is as the rules do: by how far it is across the courtyard from your
// pulley, out of 480. Your window is at 60. This is where that pulley is in the picture.
const your_pulley = 160.0

// The picture's x for a place across the courtyard.
pub fn x_at(place: Int) -> F64 { your_pulley + F64(place) }

// Drags from one place across the courtyard to another, at the picture's height `y`.
pub fn drag(tab: BrowserTab, y: F64, from: Int, to: Int) {
  tab.point_at(courtyard(), x_at(from), y)
  tab.pointer_down()
  tab.point_at(courtyard(), (x_at(from) + x_at(to)) / 2.0, y)
  tab.point_at(courtyard(), x_at(to), y)
  tab.pointer_up()
  wait(800ms)
}

// How far across the picture an element has been moved.
pub fn translation(tab: BrowserTab, selector: Str) -> F64 {
  transform = tab.attribute(css(selector), "transform") else panic("it has no transform")
  (x, _) = (transform.strip_prefix("translate(") else "").cut(' ')
  x.to_float() else panic("its transform is {transform}")
}

// How far across the courtyard a garment is drawn.
pub fn across(tab: BrowserTab, id: Int) -> Int {
  (translation(tab, "#hung-{id}") - your_pulley).to_int_clamped()
}

// The line that a garment is drawn on, and how far across it.
pub fn spot(tab: BrowserTab, id: Int) -> (Line, Int) {
  lines = Line.all.filter(line => tab.count(css("#line-{line.name} #hung-{id}")) == 1)
  [line] = lines else panic("garment {id} is on {lines.size} lines")
  (line, across(tab, id))
}
