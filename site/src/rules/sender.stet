// Who the messages are from, and whose come first.
import unicode

pub table Rank | label: Str {
  first        | "First"
  usual        | "Usual"
  last         | "Last"
}

// Names that differ only in capitals or outer spaces are one sender's, and have the same key.
pub fn sender_key(name: Str) -> Text { unicode.name_key(name) }

expect sender_key(" bea ") == sender_key("Bea")
expect sender_key("NIÑO") == sender_key("Niño")
expect sender_key("Ate Mila") != sender_key("AteMila")
