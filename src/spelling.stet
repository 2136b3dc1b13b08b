// When two names are of the same species. A flight's list and a pasted line both go by this, since
// sightings under two spellings would never pair.
import unicode

// Names have the same key if they differ only in capitals, in characters that can't be seen, or in
// what separates their words.
pub fn key_of(name: Str) -> Text {
  var visible = ""
  for character in name.chars {
    if not unicode.is_default_ignorable(character) { visible.push_char(character) }
  }

  unicode.name_key(words_of(visible).join(" "))
}

// Commas and semicolons separate words, as any kind of space does.
pub fn words_of(text: Str) -> List<Text> {
  unicode.words(text.replace(",", " ").replace(";", " ")).map(word => Text(word))
}
