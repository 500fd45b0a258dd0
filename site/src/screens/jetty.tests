import test_tabs { css, open_tab, wait }
import ../helpers { SilentSpeaker, afloat, drumming_heard, meters_left }
import ../sound/speaker { Speaker }

with test_tabs, Speaker = SilentSpeaker {}

test "each leg teaches its new phrases beside the old ones" {
  tab = open_tab("/")
  tab.click("Learn the drums")
  expect tab.texts(css(".phrase b")) == ["rock", "left", "right", "clear"]
  tab.click("All legs")
  tab.click("Crocodile Bend")
  expect tab.texts(css(".phrase b")) == ["rock", "left", "right", "clear", "crocodile", "hurry"]
  expect tab.count(css(".phrase .badge")) == 2
}

test "a phrase sounds as it's written" {
  tab = open_tab("/?leg=noon&river=1")
  tab.click(css(".phrase", showing: "hurry"))
  wait(2s)
  expect drumming_heard() == "LHHH"
  expect tab.name_of(css(".phrase:last-child .beats")) == "low high high high"
}

test "the teacher stops when the canoe pushes off" {
  tab = open_tab("/?leg=noon&river=1")
  tab.click(css(".phrase", showing: "hurry"))
  tab.click("Push off")
  tab.click("Pause")
  wait(2s)
  expect drumming_heard() == "L"
}

test "the address names the river, and one that makes no sense gives the first screen" {
  tab = open_tab("/?leg=teatime&river=x")
  tab.click("The Long Dark")
  address = tab.address()
  expect address.starts_with("/?leg=night&river=")
  tab.reload()
  expect tab.texts(css("h1")) == ["The Long Dark"] and tab.address() == address
  tab.click("All legs")
  tab.reload()
  expect tab.texts(css("h1")) == ["The Drums Say Left"]
}

test "turning back leaves nothing of the trip behind" {
  tab = afloat()
  wait(13500ms)
  tab.click("Pause")
  tab.click("Back to the jetty")
  tab.click("Push off")
  expect meters_left(tab) == 240 and tab.count(css(".scene .pot")) == 5
  expect tab.count(css(".notice span")) == 0 and tab.count(css("dialog")) == 0
}

test "turning back keeps the same rocks, and choosing a leg gives new ones" {
  tab = afloat()
  tab.click("Pause")
  tab.click("Back to the jetty")
  var rivers: List<Text> = [tab.address()]
  expect rivers == ["/?leg=dawn&river=0"]
  for _ in 0..2 {
    tab.click("All legs")
    tab.click("The Shallows")
    expect not rivers.has(tab.address())
    rivers.push(tab.address())
  }
}
