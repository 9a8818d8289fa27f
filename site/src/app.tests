import test_tabs { css, open_tab, role }

with test_tabs

test "the page opens on its headline and its picture" {
  tab = open_tab("/")
  expect tab.texts(css("h1")) == ["Setting Down the Salt"]
  expect tab.is_visible(role(:img, "A salt caravan on the sand outside Timbuktu"))
  expect tab.count(css(".camel")) == 8
  expect tab.has_text(css("article"), "They are not the traditional music")
}

test "the page survives random use, with its real speaker" {
  set_time_limit(180s)
  tab = open_tab("/")
  tab.set_frame_rate(4)
  tab.run_random_steps(40)
}
