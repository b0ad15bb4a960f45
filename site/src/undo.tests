import test_tabs
import ./helpers { go_to, open_2027 }

with test_tabs

test "a removal can still be undone after 300 more changes" {
  set_time_limit(240s)
  tab = open_2027("calendars")
  tab.click("Edit Harvest Thanksgiving")
  tab.click("Remove")
  go_to(tab, "cases")
  for _ in 0..300 { tab.click("St Blaise") }
  go_to(tab, "calendars")
  for _ in 0..300 { tab.click("Undo") }
  expect tab.is_visible("Parish (7)") and not tab.is_disabled("Undo")
  tab.click("Undo")
  expect tab.is_visible("Edit Harvest Thanksgiving") and tab.is_disabled("Undo")
}

// The run is longer than the 1,000 steps that a History keeps unless it's told otherwise.
test "Undo gives back every earlier book in turn, however long the run of changes" {
  set_time_limit(960s)
  tab = open_2027("calendars")
  for button in ["Diocese (126)", "Empty it", "Empty"] { tab.click(button) }
  tab.reload()
  var earlier = List<Text?>()
  for step in 0..1100 {
    earlier.push(tab.stored(:local, "book"))
    if step % 100 == 0 {
      tab.click("Add an observance")
      tab.type("Name", "Saint {step}")
      tab.type("Date", "1 May")
      tab.click("Save")
    } else {
      tab.type("Name of the parish", "{step}")
      tab.press("enter")
    }
  }

  for book in reverse earlier {
    tab.click("Undo")
    expect tab.stored(:local, "book") == book
  }

  expect tab.is_disabled("Undo")
}
