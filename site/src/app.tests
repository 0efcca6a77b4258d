import test_tabs { css, open_tab }

with test_tabs

test "the first gathering opens with everyone in their place" {
  tab = open_tab("/")
  expect tab.texts(css(".relative.in-parlor .name")) == ["Walter", "June", "Gran"]
  expect tab.texts(css(".relative.in-porch .name")) == ["Felix"]
  expect tab.is_visible("Parlor, with 2-ton elephant")
}
