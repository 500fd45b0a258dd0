import test_tabs { css, open_tab, wait }
import ../helpers { SilentSpeaker, afloat, beats_drawn }
import ../sound/speaker { Speaker }

with test_tabs, Speaker = SilentSpeaker {}

const drummed: List<Text> = ["HLH", "LL", "HH", "LHL", "HLLH", "LHHH", "LHHL", "HLLL"]

test "beats are drawn with a gap after each phrase, and nowhere else" {
  set_time_limit(120s)
  tab = open_tab("/?leg=night&river=0")
  for n, first in drummed {
    message = "{first} {drummed[(n + 3) % drummed.size]} H"
    for beat in message.replace(" ", "").bytes {
      tab.press(if beat == 'H' { "j" } else { "f" })
    }

    expect beats_drawn(tab, ".heard") == message
    wait(3s)
  }
}

test "a caption has a gap where the drummer rests, once she has gone on" {
  tab = afloat()
  tab.click("Captions")
  wait(6s)
  expect beats_drawn(tab, ".in-the-air") == "HLH"
  wait(250ms)
  expect beats_drawn(tab, ".in-the-air") == "HLH H"
}

test "the longest message that's tapped out fits the narrowest phone, gaps and all" {
  tab = open_tab("/?leg=dawn&river=0")
  tab.resize(320, 568)
  for key in ["j", "f", "j", "f", "f", "f", "f"] { tab.press(key) }
  expect beats_drawn(tab, ".heard") == "HLH LL LL" and not tab.overflows_horizontally(css(".heard"))
}
