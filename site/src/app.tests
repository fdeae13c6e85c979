import test_tabs { css, open_tab }

with test_tabs

test "the page opens on the stage" {
  tab = open_tab("/")
  expect tab.texts(css("h1")) == ["Cutouts Near the Lamp"] and tab.is_visible(css("canvas"))
}
