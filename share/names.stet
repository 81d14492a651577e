// When two names that people have typed are the same.
import unicode

// A browser draws any gap as one space, and some characters as nothing.
pub fn as_it_reads(name: Str) -> Text {
  var visible = ""
  for letter in name.chars {
    if not unicode.is_default_ignorable(letter) { visible.push_char(letter) }
  }

  unicode.name_key(unicode.words(visible).join(" "))
}

// `id` is the name as it reads.
pub data Signer { key id: Text, name: Text }

// A comma, "&" or the word "and" separates them.
pub fn signers_in(typed: Str) -> List<Signer> {
  var names = List<Text>()
  for part in unicode.split_where(typed, letter => letter is ',' | '&') {
    var words = List<Str>()
    for word in unicode.words(part) {
      if as_it_reads(word) == "and" {
        names.push(words.join(" "))
        words.clear()
      } else {
        words.push(word)
      }
    }

    names.push(words.join(" "))
  }

  names.map(name => Signer { id: as_it_reads(name), name }).filter(it => not it.id.is_empty())
}

expect signers_in(" Sandy  Anders,and Bo & & Rock-and-Roll and").map(it => it.name)
  == ["Sandy Anders", "Bo", "Rock-and-Roll"]

expect signers_in(" \u{200B}, ").is_empty()
