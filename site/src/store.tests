import test_tabs { css }
import ./helpers { open_own_board, translate }

with test_tabs

test "Undo takes back the last 50 changes, and no more" {
  set_time_limit(5m)
  tab = open_own_board("a = Sail")
  for number in 1..=51 { translate(tab, "a", "v{number}", :drafted) }
  for _ in 0..50 { tab.click("Undo") }
  expect tab.texts(css(".translation")) == ["v1"] and tab.is_disabled("Undo")
}
