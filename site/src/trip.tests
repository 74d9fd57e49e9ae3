// Page tests that go a long way across the factory.
import test_tabs { BrowserTab, css, open_tab }
import ./driver { advice_of, follow_advice, hold }

with test_tabs

fn manifest(tab: BrowserTab) -> List<Text> { tab.texts(css(".manifest li")) }

fn open_slow_tab() -> BrowserTab {
  tab = open_tab("/")
  tab.set_frame_rate(10)
  tab
}

test "doing what the advice says gets the hand back on the robot" {
  set_time_limit(120s)
  tab = open_slow_tab()
  expect tab.count(css(".socket.filled")) == 0 and tab.count(css(".robot.happy")) == 0
  follow_advice(tab, () => advice_of(tab) == "You're back on. Give us a wave!")
  hold(tab, "-", 1s)
  expect manifest(tab) == ["small bolt delivered", "medium bolt delivered", "large bolt delivered"]
  expect tab.count(css(".socket.filled")) == 3 and tab.count(css(".robot.happy")) == 1
}
