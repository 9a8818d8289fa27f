import test_tabs { open_tab }
import ./helpers { FakeSpeaker }
import ./speaker { Speaker }

with test_tabs, Speaker = FakeSpeaker {}

test "nothing can replace the tune while the caravan is arriving" {
  tab = open_tab("/")
  tab.click("Camel 3, front slab 2")
  tab.click("Let the caravan arrive")
  for button in ["Undo", "Clear", "New load"] { expect tab.is_disabled(button) }
  tab.click("Call the caravan back")
  for button in ["Undo", "Clear", "New load"] { expect tab.is_enabled(button) }
}
