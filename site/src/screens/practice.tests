import test_tabs { css, open_tab, wait }
import ../helpers { SilentSpeaker, drumming_heard, in_letters, open_kept_run }
import ../sound/speaker { Speaker }

with test_tabs, Speaker = SilentSpeaker {}

table meaning_of(drumming: Str) -> Str {
  "HLHLL"   => "rock, left"
  "HLHHH"   => "rock, right"
  "HLHLLLL" => "rock, left, left"
  "HLHHHHH" => "rock, right, right"
  "LHL"     => "clear"
  else      => "something that wasn't taught"
}

test "what's tapped out is understood, and a silence starts a new message" {
  tab = open_tab("/?leg=dawn&river=0")
  tab.click("high drum")
  tab.click("low drum")
  expect tab.texts(css(".heard p")) == ["That's the start of something…"]
  for key in ["j", "f", "f"] { tab.press(key) }
  expect tab.texts(css(".heard p")) == ["You said “rock, left”."]
  expect drumming_heard() == "HLHLL"
  wait(3s)
  for key in ["j", "j"] { tab.press(key) }
  expect tab.texts(css(".heard p")) == ["You said “right”."]
}

test "a lookout's longest message can be tapped out, and the next beat starts another" {
  tab = open_tab("/?leg=dawn&river=0")
  for key in ["j", "f", "j", "f", "f", "f", "f"] { tab.press(key) }
  expect tab.texts(css(".heard p")) == ["You said “rock, left, left”."]
  for key in ["j", "j"] { tab.press(key) }
  expect tab.texts(css(".heard p")) == ["You said “right”."]
}

test "the quiz counts right answers, and corrects a wrong one" {
  tab = open_tab("/?leg=dawn&river=0")
  for round in 1..=6 {
    before = drumming_heard().size
    tab.click("Drum me a message")
    wait(3s)
    said: Text = meaning_of(drumming_heard()[before..])
    if round == 5 {
      tab.click(if said == "clear" { "rock, left" } else { "clear" })
      expect tab.texts(css(".quiz p")) == ["No, that was “{said}”."]
    } else {
      tab.click(said)
      expect tab.texts(css(".quiz p")) == ["Yes. That's {round % 5} in a row."]
    }
  }
}

test "a question can be heard again, or read with captions on" {
  tab = open_tab("/?leg=dawn&river=0")
  expect tab.is_disabled("rock, left")
  tab.click("Drum me a message")
  wait(3s)
  first = drumming_heard()
  tab.click("Hear it again")
  wait(3s)
  expect drumming_heard() == first + first
  expect tab.count(css(".quiz .beats i")) == 0
  tab.click("Captions")
  expect tab.count(css(".quiz .beats i")) == first.size
}

test "a question's caption has the beats that were drummed" {
  tab = open_tab("/?leg=night&river=0")
  tab.click("Captions")
  for _ in 0..4 {
    before = drumming_heard().size
    tab.click("Drum me a message")
    wait(3s)
    expect in_letters(tab.name_of(css(".quiz .beats"))) == drumming_heard()[before..]
    tab.click(css(".answers button", text: "clear"))
  }
}

test "a leg's ear test doesn't have hurry by itself" {
  (leg, count) = each(("dawn", 5), ("noon", 6), ("dusk", 7), ("night", 7))
  answers = open_tab("/?leg={leg}&river=0").texts(css(".answers button"))
  expect answers.size == count and not answers.has("hurry")
}

test "a flood's ear test does, at a later jetty too" {
  tab = open_kept_run([5], 5)
  expect tab.count(css(".answers button")) == 8
  loop {
    before = drumming_heard().size
    tab.click("Drum me a message")
    wait(3s)
    tab.click(css(".answers button", text: "hurry"))
    if drumming_heard()[before..] == "LHHH" { break }
    expect tab.texts(css(".quiz p"))[0].starts_with("No, that was")
  }

  expect tab.texts(css(".quiz p")) == ["Yes. That's 1 in a row."]
}
