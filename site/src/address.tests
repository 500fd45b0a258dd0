import test_tabs { css, open_tab }
import ./helpers { SilentSpeaker, first_jetty, jetty_of }
import ./sound/speaker { Speaker }

with test_tabs, Speaker = SilentSpeaker {}

test "a link to a flood outranks a leg, and the address is then written plainly" {
  tab = open_tab(each("/?flood=007", "/?leg=dawn&river=0&flood=7"))
  expect jetty_of(tab) == first_jetty and tab.address() == "/?flood=7"
}

test "a bad flood beside a good leg opens the title screen, and so does a leg with no river" {
  tab = open_tab(each("/?leg=dawn&river=0&flood=x", "/?leg=dawn"))
  expect tab.texts(css("h1")) == ["The Drums Say Left"]
}
