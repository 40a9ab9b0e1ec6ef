import unicode

fn key_of(text: Str) -> Text { NewRecipient { name: "a{text}", address: "1{text}" }.key() }

// In Turkish and Azerbaijani, the capital of i is İ, and the capital of ı is I.
fn in_every_case(text: Str) -> List<Text> {
  [
    unicode.upper(text),
    unicode.lower(text),
    unicode.upper(text.replace("i", "İ")),
    unicode.lower(text.replace("İ", "i").replace("I", "ı")),
  ]
}

test "no letter of any alphabet makes another recipient by its case" {
  for code in 0..0x20000 {
    c = Char.of(u32(code)) else continue
    if not unicode.is_upper(c) and not unicode.is_lower(c) { continue }
    for respelled in in_every_case("{c}") { expect key_of(respelled) == key_of("{c}") }
  }
}

// Letters, and accents that go above, below and through the one before.
const pieces: List<Text> = [
  "i",
  "I",
  "ı",
  "İ",
  "í",
  "Ị",
  "z",
  "ß",
  " ",
  "\u{301}",
  "\u{307}",
  "\u{323}",
  "\u{335}",
]

test "nor does a name, however its accents are typed" (drawn: List<u8>) {
  text = drawn.first_items(20).map(at => copy pieces[Int(at) % pieces.size]).join("")
  for typed in [copy text, unicode.nfc(text), unicode.nfd(text)] {
    for respelled in in_every_case(typed) { expect key_of(respelled) == key_of(text) }
  }
}

test "other letters and accents still tell recipients apart" {
  names = ["i", "ii", "í", "ï", "ị", "j", "l", "z", "ż", "iz", "iż", "i z", "i \u{307}z"]
  expect Set.of(names.map(name => key_of(name))).size == names.size
}
