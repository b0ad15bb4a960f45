// Saved books that couldn't be read. Each is kept as it was found, until she dismisses it.
import storage
import ./rules/book { Book }

// A slot copies an unreadable text to this key as it saves over it, but not if the key is taken. So
// each is copied here as soon as it's found, and a later one gets a number after the key.
const aside = "book.unread"

pub var texts = List<Text>()

live other_tabs = storage.watch("book", on.outside_change: gather())

task gather_at_start { gather() }

fn gather() {
  var found = Set.of(keys_aside().filter_map(key => Storage.get(:local, key)))
  if Storage.get(:local, "book") is some(text)
      and Book.from_saved(text) is none
      and not found.has(text) {
    // With no room for a copy, it's still offered from where it is.
    _ = Storage.set(:local, free_key(), text)
    found.add(text)
  }

  @texts = []
  for text in found { @texts.push(text) }
}

fn keys_aside() -> List<Text> { Storage.keys(:local).filter(key => key.starts_with(aside)) }

fn free_key() -> Text {
  var key: Text = aside, number = 1
  while Storage.get(:local, key) is not none {
    number += 1
    key = "{aside}.{number}"
  }

  key
}

// It may still be in the book's place, from where it would be set aside again.
pub fn dismiss(text: Str) {
  for key in [Text("book")] + keys_aside() {
    if Storage.get(:local, key) == text { _ = Storage.set(:local, key, none) }
  }

  gather()
}
