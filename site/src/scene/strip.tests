import json
import test_tabs { BrowserTab, becomes_true, css, open_blank_tab, open_tab }
import ../helpers { choose, go_to_street }
import ../levels
import ../progress { Progress }

with test_tabs

fn comes_to_show(tab: BrowserTab, lots: Int) -> Bool {
  becomes_true(1s, () => tab.count(css(".plot")) == lots)
}

fn fits(tab: BrowserTab, width: Int) -> Bool {
  not tab.overflows_horizontally(css("html, .strip, .plot"))
    and tab.bounding_boxes(css(".plot")).all(box => 0.0 <= box.x <= F64(width) - box.width)
}

test "on a phone, the strip shows every lot, the marked one and the flooded cellars" {
  set_time_limit(120s)
  tab = open_tab("/")
  tab.set_reduced_motion(true)
  tab.resize(390, 760)
  go_to_street(tab, 12)
  choose(tab, "LAVA")
  expect comes_to_show(tab, 7) and tab.count(css(".sump-dry")) == 6
  choose(tab, "LAVA STAMP")
  expect tab.texts(css(".plot")) == ["SALAMI", "STAMP", "+", "", "", "", ""] and fits(tab, 390)

  choose(tab, "YETI EFFORT ROUTE")
  waters = List.filled_by(6, at => tab.attribute(css(".sump:nth-child({2 * at + 2})"), "class"))
  expect waters
    == ["flowing", "dry", "dry", "still", "dry", "dry"].map(water => some("sump sump-{water}"))
  expect tab.count(css(".sump svg")) == 2
}

test "the strip shows just when the picture is too wide for the screen" {
  set_time_limit(120s)
  tab = open_tab("/")
  tab.set_reduced_motion(true)
  tab.resize(390, 760)
  expect comes_to_show(tab, 4)
  tab.resize(900, 760)
  expect comes_to_show(tab, 0) and not tab.overflows_horizontally(css("#scene"))
  go_to_street(tab, 12)
  expect comes_to_show(tab, 7) and tab.overflows_horizontally(css("#scene"))
  tab.resize(1280, 760)
  expect comes_to_show(tab, 0)
}

fn longest_houses(number: levels.Number) -> List<Text> {
  (tray, demands) = levels.layout(number)
  tray.sorted_by(word => -word.size)[..demands.size + 1]
}

test "the street with the most letters fits a small phone" {
  number = List.filled_by(levels.count, at => at + 1).max_by(it => longest_houses(it).join("").size)
    else panic("there are streets")
  var save = Progress()
  save.record_current_street(number, longest_houses(number).map(word => some(word)), :buried)
  tab = open_blank_tab()
  tab.store(:local, "progress", json.encode(save))
  tab.resize(320, 640)
  tab.visit("/")
  expect comes_to_show(tab, 7) and fits(tab, 320)
}
