// The example at the top of README.md. Change the two together.
import test_tabs { css, open_tab }
import ./helpers { choose_file, go_to, printed_with_dates }

with test_tabs

const parish = """
  Name,Date,Rank
  Dedication of the Church,30 March,Local solemnity
  St Ebba,25 August,Optional memorial
  Harvest Thanksgiving,first Sunday of October,Local feast
  """

test "a newcomer loads a parish file, settles a case and prints the year" {
  set_time_limit(120s)
  tab = open_tab("/")
  go_to(tab, "calendars")
  tab.type("Year", "2027")
  tab.press("enter")
  tab.click("Replace from CSV…")
  choose_file(tab, "parish.csv", parish)
  expect tab.texts(css("dialog p"))
    == ["The file has 3 observances.", "7 observances will be removed:"]
  tab.click("Replace")

  go_to(tab, "cases")
  tab.click("St Ebba")
  expect tab.is_visible("1 of 13 settled")

  go_to(tab, "print")
  expect tab.texts(css(".draft")) == ["Draft: 12 optional cases are still to be settled."]
  expect tab.texts(css(".parish :is(.day, .name, small)")).chunks(3).map(it => it.join(" ")) == [
    "Tue 6 Dedication of the Church Local solemnity, white, from Tue 30 Mar",
    "Wed 25 St Ebba Optional memorial, white",
  ]
  expect printed_with_dates(tab, "moved").last() == some(
    (
      "Tue 30 Mar",
      "Dedication of the Church. Outranked by Easter Tuesday (Privileged day). Moved to Tuesday 6 April.",
    )
  )
  expect tab.texts(css(".questions li")) == [
    "Saturday 5 June. St Boniface and The Immaculate Heart of Mary have the same rank. Which is to be kept?",
    "Sunday 3 October. Harvest Thanksgiving is omitted. Outranked by 27th Sunday of Ordinary Time (Sunday). Should it be kept in some way?",
  ]

  go_to(tab, "cases")
  tab.click("Accept the remaining proposals")
  go_to(tab, "print")
  expect tab.is_visible("Print the year") and tab.count(css(".draft")) == 0
}
