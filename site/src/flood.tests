// These play the Flood on the page.
import test_tabs { becomes_true, css, open_tab, wait }
import ./helpers {
  SilentSpeaker, afloat, meters_left, bump_once, drumming_heard, first_jetty, flood_card, jetty_of,
  open_flood, open_kept_run, paddle_reach, pressed, second_jetty, wait_for_map,
}
import ./map/chart { midstream }
import ./sound/speaker { Speaker }

with test_tabs, Speaker = SilentSpeaker {}

test "a link opens the first jetty, which teaches all eight phrases and the rules" {
  tab = open_flood(7)
  expect jetty_of(tab) == first_jetty and tab.texts(css(".kicker")) == ["The Flood · number 7"]
  expect tab.count(css(".phrase")) == 8 and tab.count(css(".rules li")) == 4
  expect tab.count(css(".answers button")) == 8 and tab.is_visible("Hear the lookout's call")
  expect tab.texts(css(".rules li"))[3].contains("The drums say “hurry” when drifting won't")
  tab.click("Push off")
  expect tab.count(css(".reminder li")) == 8
  expect tab.texts(css(".progress h1, .progress p"))
    == ["Reach 1 of 5", "390 m to go · 5 pots · 1:57 left"]
}

test "a flood's number is from 0 to 99999, and any other value opens the title screen" {
  for value in ["100000", "-1", "x", "", "7.5"] {
    expect open_tab("/?flood={value}").texts(css("h1")) == ["The Drums Say Left"]
  }

  for flood in [0, 99_999] {
    expect open_flood(flood).texts(css(".kicker")) == ["The Flood · number {flood}"]
  }
}

// The first reef is at 72 m on flood 7, and at 50 m on dawn.
test "a rock 2 m ahead looms on dawn, but in a flood nothing shows until it's reached" {
  on_dawn = afloat()
  while meters_left(on_dawn) > 240 - 48 { wait(100ms) }
  expect on_dawn.count(css(".scene .rock")) == 2 and on_dawn.count(css(".scene .pot")) == 5
  on_dawn.press("p")

  tab = open_flood(7)
  tab.set_frame_rate(10)
  tab.click("Push off")
  while tab.count(css(".scene .pot")) == 5 {
    expect tab.count(css(".scene .rock, .scene .foam")) == 0
    wait(100ms)
  }

  expect meters_left(tab) == 390 - 72 and tab.count(css(".scene .rock")) == 3
}

test "a flood's animals still loom out of the fog" {
  set_time_limit(120s)
  tab = open_kept_run([5], 5)
  tab.click("Push off")
  expect becomes_true(45s, () => tab.count(css(".scene .hippo")) == 1)
  expect meters_left(tab) > 442 - 147
}

test "holding Wait costs one pot as the time runs out, and a pause costs no time" {
  set_time_limit(180s)
  tab = open_kept_run([5], 5)
  tab.click("Push off")
  tab.key_down("down")
  wait(10500ms)
  tab.press("p")
  wait(60s)
  expect tab.texts(css(".progress p")) == ["438 m to go · 5 pots · 2:03 left"]
  tab.press("p")
  tab.key_up("down")
  tab.key_down("down")
  wait(122s)
  expect tab.texts(css(".progress p")) == ["390 m to go · 5 pots · 0:01 left"]
  wait(1s)
  expect tab.texts(css(".progress p")) == ["389 m to go · 4 pots · 0:00 left"]
  expect tab.texts(css(".notice span")) == ["Time's up. The crest sweeps a pot away."]
  wait(40s)
  expect tab.count(css(".scene .pot")) == 4
  expect Speaker.play.calls.count(call => call.args.cue.sound == :breaker) == 1
  tab.press("p")
  tab.click("Back to the jetty")
  expect jetty_of(tab)
    == second_jetty(4) + " The crest has had its pot on this reach, and takes no other."
}

test "a landing has the map and the gossip, and leads on to the next jetty, as a reload does" {
  set_time_limit(240s)
  tab = open_flood(7)
  paddle_reach(tab, 1, bumps: 1)
  expect tab.texts(css("header .kicker")) == ["Reach 1 of 5 · 4 of 5 pots · 1:03"]
  expect tab.count(css(".map .rock")) == 13 and tab.count(css(".mishap")) == 1
  expect tab.count(css(".map .crest")) == 0
  expect tab.count(css(".story")) == 1 and tab.stored(:local, "best-scores") is none
  if each(true, false) { tab.click("On to reach 2") } else { tab.reload() }
  expect jetty_of(tab) == second_jetty(4) and tab.count(css(".rules")) == 0
}

test "drifting down flood 7's first reach leaves one pot, and its 103.46 seconds count as 1:44" {
  set_time_limit(240s)
  tab = open_flood(7)
  tab.click("Push off")
  wait_for_map(tab)
  expect tab.texts(css("header .kicker")) == ["Reach 1 of 5 · 1 of 5 pots · 1:44"]
}

test "the crest says so when it finds no pot" {
  set_time_limit(240s)
  tab = open_kept_run([], 1)
  tab.click("Push off")
  wait(20s)
  expect tab.count(css(".scene .pot")) == 0
  tab.key_down("down")
  wait(98s)
  expect tab.texts(css(".progress p, .notice span"))
    == ["278 m to go · 0 pots · 0:00 left", "Time's up. The crest finds no pot to take."]
}

test "a landing's greeting counts a pot that was lost before turning back" {
  set_time_limit(240s)
  pots = each(4, 3)
  tab = open_kept_run([4], pots)
  paddle_reach(tab, 2)
  expect tab.texts(css("h1"))
    == [if pots == 4 { "Not a drop spilled." } else { "The flood took its share." }]
}

// She waits for 118 seconds, so the crest finds her in midstream at 46.8 of the 390 meters.
test "the map marks where the crest came" {
  set_time_limit(240s)
  tab = open_flood(7)
  tab.click("Push off")
  tab.press_in("Wait", "enter")
  wait(118s)
  tab.press_in("Hurry", "enter")
  wait_for_map(tab)
  expect tab.attribute(css(".map .crest"), "transform")
    == "translate(177.2 {midstream(177.2).to_fixed(1)})"
}

test "hurry is drummed, captioned and mapped, and its story tells of the crest" {
  set_time_limit(240s)
  tab = open_flood(7)
  tab.click("Captions")
  tab.click("Push off")
  tab.key_down("down")
  wait(2s)
  for _ in 0..2 { tab.press("left") }
  wait(22s)
  expect drumming_heard() == "LHL" + "LHL" + "LHHH" + "LHHH"
  expect Speaker.play.calls.count(call => call.args.cue.has_call) == 2
  expect tab.texts(css(".words b")) == ["hurry"]
  tab.key_down("up")
  wait(8s)
  tab.key_up("up")
  wait(28s)
  tab.key_down("up")
  wait_for_map(tab)

  expect tab.texts(css(".message .said"))[..4] == ["clear", "hurry", "clear", "hurry"]
  expect tab.texts(css(".verdict"))[..4] == List.filled(4, "good")
  tab.click("Message 2: hurry")
  expect tab.texts(css(".story p")) == [
    "The lookout at Kiro saw you by the left bank, with the crest gaining on you. Her news took 2 drums and 1.6 seconds to reach you. It still held when you heard it.",
  ]
}

test "a lost pot stays lost when the browser won't save" {
  set_time_limit(120s)
  tab = open_kept_run([4], 4)
  tab.set_storage_full(true)
  for pots in [3, 2] {
    bump_once(tab)
    tab.press("p")
    tab.click("Back to the jetty")
    expect jetty_of(tab) == second_jetty(pots)
  }
}

test "a pot that's lost in one tab is lost in the others, at the jetty, paused or under way" {
  set_time_limit(120s)
  first = open_kept_run([4], 4)
  (moored, paused, under_way) = (open_flood(7), open_flood(7), open_flood(7))
  for tab in [paused, under_way] { tab.click("Push off") }
  paused.press("p")
  under_way.press_in("Wait", "enter")
  bump_once(first)
  for tab in [moored, paused, under_way] { expect jetty_of(tab) == second_jetty(3) }
  expect first.texts(css(".progress p")) == ["366 m to go · 3 pots · 2:01 left"]

  under_way.click("Push off")
  expect pressed(under_way) == []
  expect flood_card(open_tab("/"))[1] == "Continue flood 7, reach 2, with 3 pots"
}

test "two tabs that hit the same reef at once lose a pot between them" {
  set_time_limit(120s)
  tabs = [open_kept_run([4], 4), open_flood(7)]
  for tab in tabs { tab.click("Push off") }
  wait(21s)
  expect tabs.map(tab => tab.count(css(".scene .pot"))) == [3, 3]
  expect flood_card(open_tab("/"))[1] == "Continue flood 7, reach 2, with 3 pots"
}

test "a run that another tab replaces doesn't come back" {
  tab = open_kept_run([4], 3)
  for step in ["Push off", "Pause"] { tab.click(step) }
  open_flood(8).click("Push off")
  expect jetty_of(tab) == first_jetty
  expect flood_card(open_tab("/"))[1] == "Continue flood 8, reach 1, with 5 pots"
}

test "a canoe with no pots paddles on, even if another tab is told that the run has ended" {
  set_time_limit(120s)
  tab = open_kept_run([1], 1)
  bump_once(tab)
  expect open_flood(7).texts(css("h1")) == ["Out of honey"]
  wait(5s)
  expect tab.texts(css(".progress h1")) == ["Reach 2 of 5"] and meters_left(tab) < 360
}
