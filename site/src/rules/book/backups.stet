// Reads a book that was saved in the browser, or downloaded as a backup.
part of book

// An override from an older page doesn't say what it was approved against. It's read as if it had
// just been recorded, so it covers nothing that's added afterwards.
pub fn Book.from_saved(text: Str) -> Book? {
  claim every saved: Book {
    if json.means(text, saved) { result is some(book) and has_all_of(book, saved) }
  }

  book = try json.try_decode<Book>(text)
  decisions = book.decisions.map(it => if it.against is none { book.as_recorded(it) } else { it })
  Book { ..book, decisions }
}

// A backup may have been edited by hand.
pub fn Book.from_backup(text: Str) -> Book? {
  claim if result is some(book) { are_consistent(book.decisions) and are_apart(book.standing) }

  // A sound backup is accepted, with all that was backed up.
  claim every saved: Book {
    if json.means(text, saved) and are_consistent(saved.decisions) and are_apart(saved.standing) {
      result is some(book) and has_all_of(book, saved)
    }
  }

  book = try Book.from_saved(text)
  if are_consistent(book.decisions) and are_apart(book.standing) { book } else { none }
}
