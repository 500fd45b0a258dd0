import test_tabs { css, open_tab, wait }
import ../helpers { SilentSpeaker, afloat, drumming_heard, in_letters, meters_left }
import ../sound/cues { lookout_call }
import ../sound/speaker { Speaker }

with test_tabs, Speaker = SilentSpeaker {}

test "each leg teaches its new phrases beside the old ones" {
  tab = open_tab("/")
  tab.click("Learn the drums")
  expect tab.texts(css(".phrase b")) == ["rock", "left", "right", "clear"]
  tab.click("All legs")
  tab.click("Crocodile Bend")
  expect tab.texts(css(".phrase b")) == ["rock", "left", "right", "clear", "crocodile", "hurry"]
  expect tab.count(css(".phrase .badge")) == 2
}

test "a phrase sounds as it's written" {
  tab = open_tab("/?leg=noon&river=1")
  tab.click(css(".phrase", showing: "hurry"))
  wait(2s)
  expect drumming_heard() == "LHHH"
  expect tab.name_of(css(".phrase:last-child .beats")) == "low high high high"
}

// These are the beats that README.md gives.
const phrase_book: List<(Text, Text, Text)> = [
  ("rock", "high low high", "Rocks lie in your path."),
  ("left", "low low", "Take one stroke to the left."),
  ("right", "high high", "Take one stroke to the right."),
  ("clear", "low high low", "Nothing is in your way."),
  ("crocodile", "high low low high", "A crocodile lurks ahead."),
  ("hurry", "low high high high", "Paddle hard."),
  ("hippo", "low high high low", "A hippo stands in the river."),
  ("wait", "high low low low", "Hold back until she wades off."),
]

test "every phrase is taught with its own beats and meaning" {
  tab = open_tab("/?leg=night&river=1")
  for n, (name, beats, meaning) in phrase_book {
    card = ".phrase:nth-child({n + 1})"
    expect tab.texts(css("{card} b")) == [name] and tab.texts(css("{card} small")) == [meaning]
    expect tab.name_of(css("{card} .beats")) == beats
    before = drumming_heard().size
    tab.click(css(card))
    wait(2s)
    expect drumming_heard()[before..] == in_letters(beats)
  }
}

test "every jetty plays the lookout's call, and says what it means" {
  tab = open_tab("/?leg={each("dawn", "noon", "dusk", "night")}&river=1")
  expect tab.has_text(css(".call"), "It means that you've just been seen.")
  tab.click("Hear the lookout's call")
  wait(2s)
  expect Speaker.play.calls.map(call => call.args.cue) == [lookout_call]
}

test "the night's lesson counts from the call" {
  expect open_tab("/?leg=night&river=1").texts(css(".advice")) == [
    "You know every phrase now, but few lookouts are awake. Their news is as old as the call that starts it, one stroke on a bell. Remember where you were when you heard that.",
  ]
}

test "a high beat is drawn above a low one" {
  tab = open_tab("/?leg=dawn&river=1")
  rock = tab.bounding_boxes(css(".phrase:first-child .beats i"))
  expect rock.size == 3 and rock[0].x < rock[1].x < rock[2].x
  expect rock[0].y < rock[1].y and rock[2].y == rock[0].y
}

test "the teacher stops when the canoe pushes off" {
  tab = open_tab("/?leg=noon&river=1")
  tab.click(css(".phrase", showing: "hurry"))
  tab.click("Push off")
  tab.click("Pause")
  wait(2s)
  expect drumming_heard() == "L"
}

test "the address names the river, and one that makes no sense gives the first screen" {
  tab = open_tab("/?leg=teatime&river=x")
  tab.click("The Long Dark")
  address = tab.address()
  expect address.starts_with("/?leg=night&river=")
  tab.reload()
  expect tab.texts(css("h1")) == ["The Long Dark"] and tab.address() == address
  tab.click("All legs")
  tab.reload()
  expect tab.texts(css("h1")) == ["The Drums Say Left"]
}

test "turning back leaves nothing of the trip behind" {
  tab = afloat()
  wait(13500ms)
  tab.click("Pause")
  tab.click("Back to the jetty")
  tab.click("Push off")
  expect meters_left(tab) == 240 and tab.count(css(".scene .pot")) == 5
  expect tab.count(css(".notice span")) == 0 and tab.count(css("dialog")) == 0
}

test "turning back keeps the same rocks, and choosing a leg gives new ones" {
  tab = afloat()
  tab.click("Pause")
  tab.click("Back to the jetty")
  var rivers: List<Text> = [tab.address()]
  expect rivers == ["/?leg=dawn&river=0"]
  for _ in 0..2 {
    tab.click("All legs")
    tab.click("The Shallows")
    expect not rivers.has(tab.address())
    rivers.push(tab.address())
  }
}

test "the card for hurry just says to paddle hard, on every jetty that has it" {
  for query in ["leg=noon&river=1", "leg=dusk&river=1", "leg=night&river=1", "flood=7"] {
    tab = open_tab("/?{query}")
    expect tab.texts(css(".phrase:nth-child(6) :is(b, small)")) == ["hurry", "Paddle hard."]
    expect tab.name_of(css(".phrase:nth-child(6) .beats")) == "low high high high"
  }
}

test "the rule about the crest says when to ease off, and leaves Push off in view" {
  tab = open_tab("/?flood=7")
  expect tab.texts(css(".rules li"))[3]
    == "The crest is behind you. If the time runs out before you land, it takes one pot, once a reach. The drums say “hurry” when drifting won't get you there in time. Speed leaves less time to steer, so ease off at the lookout's next call. A pause stops the clock."
  button = tab.bounding_box("Push off")
  expect button.y + button.height <= 800.0
}
