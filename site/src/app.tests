import test_tabs { BrowserTab, css, open_tab, wait }

with test_tabs

fn pressed(tab: BrowserTab) -> List<Text> { tab.texts(css(".key[aria-pressed=true] small")) }

test "each key curls its own finger, and no other" {
  (key, label, name) = each(
    ("a", "Little", "little"),
    ("s", "Ring", "ring"),
    ("d", "Middle", "middle"),
    ("f", "Index", "index"),
    ("space", "Thumb", "thumb"),
  )

  tab = open_tab("/")
  tab.key_down(key)
  expect pressed(tab) == [label]
  expect tab.count(css(".finger.down")) == 1 and tab.count(css(".finger.down.{name}")) == 1
  tab.key_up(key)
  expect pressed(tab) == [] and tab.count(css(".finger.down")) == 0
}

test "a key on the screen is held until the pointer lets go, wherever that is" {
  tab = open_tab("/")
  tab.point_at("Ring", 10.0, 10.0)
  tab.pointer_down()
  tab.point_at("Index", 10.0, 10.0)
  wait(100ms)
  expect pressed(tab) == ["Ring"]
  tab.pointer_up()
  expect pressed(tab) == []
}
