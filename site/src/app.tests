import test_tabs { css, open_tab }
import ./driver { is_at }

with test_tabs

test "the first screen shows the warehouse for Ode to Joy" {
  tab = open_tab("/")
  expect [".shelf", ".chime", ".hammer", ".robot", ".crate"].map(it => tab.count(css(it)))
    == [10, 10, 2, 2, 4]
  expect is_at(tab, ".shelf[data-pitch=d]", 4, 0) and is_at(tab, ".chime[data-pitch=d]", 4, 0)
  expect is_at(tab, ".robot", 0, 2) and is_at(tab, ".robot", 12, 3)
  expect is_at(tab, ".hammer", 4, 3) and is_at(tab, ".hammer", 8, 3)
}
