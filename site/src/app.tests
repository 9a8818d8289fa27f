import test_tabs { css, open_tab, role }

with test_tabs

test "the page opens on its headline and its picture" {
  tab = open_tab("/")
  expect tab.texts(css("h1")) == ["Setting Down the Salt"]
  expect tab.is_visible(role(:img, "A salt caravan on the sand outside Timbuktu"))
  expect tab.count(css(".camel")) == 8
}
