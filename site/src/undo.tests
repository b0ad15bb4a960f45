import test_tabs
import ./helpers { go_to, open_2027 }

with test_tabs

test "a removal can still be undone after 300 more changes" {
  set_time_limit(240s)
  tab = open_2027("calendars")
  tab.click("Edit Harvest Thanksgiving")
  tab.click("Remove")
  go_to(tab, "cases")
  for _ in 0..300 { tab.click("St Blaise") }
  go_to(tab, "calendars")
  for _ in 0..300 { tab.click("Undo") }
  expect tab.is_visible("Parish (7)") and not tab.is_disabled("Undo")
  tab.click("Undo")
  expect tab.is_visible("Edit Harvest Thanksgiving") and tab.is_disabled("Undo")
}
