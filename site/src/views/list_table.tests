import test_tabs { css }
import ../helpers { open_own_board }

with test_tabs

test "a table is sorted by the column that's pressed, and each row keeps its own cells" {
  set_time_limit(120s)
  tab = open_own_board("c = Steer\na = Row")
  tab.click("Paste new source")
  tab.paste("Source strings", "c = Board\nb = Sail")
  (heading, expected) = each(
    ("Label", "a Removed b Added c Reworded"),
    ("Change", "b Added c Reworded a Removed"),
    ("Text", "c Reworded a Removed b Added"),
  )
  tab.click(css("dialog th button", text: heading))
  expect tab.texts(css("td :is(.label, .kind)")).join(" ") == expected
}

test "only a table of more than ten rows has a footer" {
  set_time_limit(120s)
  size = each(10, 11)
  tab = open_own_board(List.filled_by(size, i => "k{i} = Line {i}").join("\n"))
  tab.click("What changed")
  expect tab.count(css("td .label")) == size
    and tab.has_text(css("main"), "Rows per page") == (size > 10)
}
