// Which ways of writing a heading, a brand or an id count as the same.
import unicode
import ../wool { Bale }

// Gives one spelling to texts that a clerk can't tell apart, as when a name is typed on one row and
// pasted on another. Otherwise a bale could be entered twice, or a farm split into two brands.
pub fn as_seen(text: Str) -> Text {
  var visible = ""
  for char in text.chars {
    if not unicode.is_default_ignorable(char) { visible.push_char(char) }
  }

  unicode.nfc(unicode.words(visible).join(" "))
}

pub fn looks_blank(text: Str) -> Bool { as_seen(text).is_empty() }

// Headings are also matched without regard to case.
pub fn column_key(name: Str) -> Text { unicode.name_key(as_seen(name)) }

// Brands that differ only in case are one farm.
pub fn farm_key(bale: Bale) -> Text { unicode.name_key(bale.brand) }

// Each farm numbers its own bales. Its ids that differ only in case or leading zeros are one bale.
pub fn bale_key(bale: Bale) -> (Text, Text) {
  (farm_key(bale), unicode.name_key(bale.id).trim_start_chars("0"))
}
