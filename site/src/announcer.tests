import test_tabs { BrowserTab, css, role, wait }
import ./playing { choose, press_times, start, wait_until }

with test_tabs

test "a new basket is announced, and starting over announces nothing" {
  tab = start(weekday: "thursday")
  wait_until(tab, "8:31")
  expect tab.is_visible("Mrs. Okafor has a basket for you.") and tab.count(css(".toast")) == 1
  wait_until(tab, "8:45")
  for button in ["Pause and help", "Start over"] { tab.click(button) }
  wait_until(tab, "8:02")
  expect tab.count(css(".toast")) == 0
}

test "every sound plays without a fault, and a finished basket is announced" {
  set_time_limit(3m)
  tab = start(weekday: "thursday", has_sound: true)
  tab.click("Bottom")
  choose(tab, [0, 1, 2, 3])
  press_times(tab, "right", 11)
  wait_until(tab, "8:36")
  tab.click("Top")
  choose(tab, [4])
  wait_until(tab, "9:28")
  choose(tab, [0, 1, 2, 3])
  expect tab.is_disabled("Mrs. Okafor’s dress, blown away")
  expect tab.is_visible("Juno’s basket is done!")
}

test "sound stays off after a reload" {
  tab = start(has_sound: true)
  expect tab.attribute("Sound", "aria-pressed") == "true"
  tab.click("Sound")
  tab.reload()
  tab.click("Start Monday")
  expect tab.attribute("Sound", "aria-pressed") == "false"
}

// Here a sound goes on until it's silenced.
data FakeSpeakers { playing: List<News> = [] }

FakeSpeakers is Speakers {
  fn play(edit self, happening: News) { @playing.push(happening) }
  fn silence(edit self) { @playing.clear() }
}

// Monday's first gust howls from 11:15 to 11:38.
test "muting or pausing stops the howl for good, and the next sound still plays"
    with Speakers = FakeSpeakers {} {
  set_time_limit(2m)
  (stop, go_on) =
    each((role(:button, "Sound"), role(:button, "Sound")), ("Pause and help", "Carry on"))
  tab = start(has_sound: true)
  wait_until(tab, "11:20")
  expect Speakers.playing.has(:gust_struck)
  tab.click(stop)
  expect Speakers.playing == []
  wait(1500ms)
  tab.click(go_on)
  wait(400ms)
  expect Speakers.playing == []
  choose(tab, [1])
  expect Speakers.playing == [:pinned]
}

type Doing = toggle_sound | toggle_pause | look_away | start_over | give_up | play_on

fn carry_out(tab: BrowserTab, doing: Doing) {
  if tab.is_visible("Start Monday") { tab.click("Start Monday") }
  is_paused = tab.is_visible("Carry on")
  match doing {
    :toggle_sound => if not is_paused { tab.click(role(:button, "Sound")) }
    :toggle_pause => tab.press("p")
    :look_away => {
      tab.hide()
      tab.show()
    }
    :start_over | :give_up => {
      if not is_paused { tab.press("p") }
      tab.click(if doing == :give_up { "Give up" } else { "Start over" })
    }
    :play_on => wait(400ms)
  }
}

test "whatever you do, a sound goes on just if the day is being worked with the sound on"
    with Speakers = FakeSpeakers {} {
  set_time_limit(3m)
  (first, second) = (Doing.all[each(0..Doing.all.size)], Doing.all[each(0..Doing.all.size)])
  tab = start(has_sound: true)
  for doing in [first, second, first, second] {
    // Hanging a garment or taking it in makes a sound, if any can be made.
    tab.press(if tab.count(css(".hung")) == 0 { "w" } else { "s" })
    wait(600ms)
    was_playing = not Speakers.playing.is_empty()
    carry_out(tab, doing)
    is_quiet = tab.count(css("dialog, .welcome, [aria-label=Sound][aria-pressed=false]")) > 0
    goes_on = was_playing and not is_quiet and doing != :start_over
    expect Speakers.playing.is_empty() != goes_on
  }
}

test "the evening is quiet" with Speakers = FakeSpeakers {} {
  set_time_limit(3m)
  tab = start(has_sound: true)
  wait_until(tab, "18:00")
  wait(1s)
  expect Speakers.playing.has(:gust_struck)
  wait(2s)
  expect tab.is_visible("Choose a day") and Speakers.playing == []
}
