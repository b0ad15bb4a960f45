// What the page knows: the book, which is saved in the browser, and the year that's being planned.
import locale
import storage
import time
import ./rules/report
import ./rules/dates { Year }
import ./rules/sample
import ./rules/year { settle_year }

live saved_book = storage.slot("book", sample.book())
live saved_year = storage.slot<Year?>("year", none)

var today = locale.local_date(Clock.now()) else time.date(Clock.now())

pub live book = @saved_book.value
pub live year: Year = @saved_year.value else Year.of(@today.year) else 2000
pub live ordo = settle_year(@book, @year)
pub live collisions = report.collisions(@ordo)
pub live omitted = report.omitted(@ordo)

pub var month: time.Month = @today.month

pub fn show_year(year: Int) {
  if Year.of(year) is some(valid) { @saved_year.set(valid) }
}

pub fn show_month(month: Int) {
  if time.Month.of(month) is some(valid) { @month = valid }
}
