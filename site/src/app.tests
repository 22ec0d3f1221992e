import test_tabs { css, open_tab, wait }

with test_tabs

test "the first visit packs a gastroscope, and draws each of its parts once" {
  tab = open_tab("/")
  expect tab.texts(css("#diameter")) == ["Packing…"]
  wait(10ms)
  expect tab.texts(css("#diameter")) == ["Ø 6.65 mm"]
  expect tab.is_visible("0.35 mm under target")
  expect tab.texts(css("#stage .dimension")) == ["Ø 6.65"]
  expect tab.texts(css("#stage .tag")) == ["C1", "L1", "L2", "J1", "T1", "WU", "WD", "WL", "WR"]
}
