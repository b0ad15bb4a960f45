// The book that a first visit opens with. Its parish and diocese are made up. The diocese's
// calendar follows the General Roman Calendar, with only a few of the optional memorials.
import ./book { Book, Calendar }
import ./spreadsheet

pub const parish = "St Mark's, Thornbeck"

const diocese_file: Str = embed "sample/diocese.csv"
const parish_file: Str = embed "sample/parish.csv"

pub fn book() -> Book {
  var sample = Book()
  sample.parish = parish
  sample.diocese = "Diocese of Aldermouth"
  add(edit sample, :diocese, diocese_file)
  add(edit sample, :parish, parish_file)
  sample
}

fn add(edit sample: Book, calendar: Calendar, file: Str) {
  {
    for observance in spreadsheet.read_calendar(sample, calendar, file).observances {
      sample.save_observance(none, observance)
    }
  } catch _ {
    panic("the sample calendar has a mistake")
  }
}
