import test_tabs { css, open_tab }

with test_tabs

test "the page opens on the first scene" {
  tab = open_tab("/")
  expect tab.texts(css("h1")) == ["Cutouts Near the Lamp"] and tab.is_visible(css("canvas"))
  expect tab.title() == "1. First Steps · Cutouts Near the Lamp"
}

test "the page stands up to being used at random" {
  set_time_limit(2m)
  tab = open_tab(each("/", "/?play=workshop-small"))
  tab.run_random_steps(60)
  expect tab.is_visible(css("canvas"))
}
