// Browsers whose audio won't start. test/listen.mjs has those that take it away.
import test_tabs { css, open_tab, role, wait }
import ./helpers { FakeSpeaker, light_x, sounds }
import ./speaker { Speaker }

with test_tabs, Speaker = FakeSpeaker {}

test "a browser with no sound says so" with Speaker = FakeSpeaker { can_sound: false } {
  tab = open_tab("/")
  tab.click("Play")
  expect tab.has_text(role(:alert), "can't make sound")
}

test "the light waits two seconds for audio that won't start, and then says so and goes on"
    with Speaker = FakeSpeaker { is_stuck: true } {
  tab = open_tab("/")
  tab.click("Camel 7, front slab 5")
  wait(1900ms)
  expect light_x(tab) == 16 and not tab.is_visible(css("p[role=alert]"))
  wait(1s)
  expect light_x(tab) != 16 and tab.is_visible(css("p[role=alert]"))
  expect sounds().is_empty() and tab.count(css(".glow")) == 0
}
