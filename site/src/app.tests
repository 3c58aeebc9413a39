import test_tabs { css, open_tab, wait }

with test_tabs

test "the page opens on a dark tree under a blue sky" {
  tab = open_tab("/")
  tab.resize(1060, 740)
  wait(100ms)
  sky = tab.color_at(css("#backdrop"), 400.0, 300.0)
  expect sky.b > sky.r + 50
  trunk = tab.color_at(css("#scene"), 680.0, 680.0)
  expect (trunk.r, trunk.g, trunk.b, trunk.a) == (13, 13, 30, 255)
}
