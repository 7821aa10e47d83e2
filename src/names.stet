// Finds contractors' names in free text, whatever its case, spacing and punctuation.
import unicode

// Each key is a name's words, joined. `longest` is the size of the longest.
pub type Names { keys: Set<Text>, longest: Size }

pub fn Names.new(names: Set<Text>) -> Names {
  keys = names.map(name => words(name).join(""))
  Names { longest: keys.map(key => key.size).max() else 0, keys: Set.of(keys) }
}

// Only whole words count, or a contractor called Al would be in "already".
pub fn Names.is_any_in(self, text: Str) -> Bool {
  all = words(text)
  for first in 0..all.size {
    var joined = ""
    for word in all[first..] {
      joined.add(word)
      if joined.size > @longest { break }
      if @keys.has(joined) { return true }
    }
  }

  false
}

// A word is a run of letters or of digits, and a capital after a small letter begins another.
fn words(text: Str) -> List<Text> {
  var found = List<Text>(), previous = ' '
  for each in unicode.nfc(text).chars {
    if unicode.is_letter(each) or unicode.is_digit(each) {
      if not continues_word(previous, each) { found.push("") }
      found[found.size - 1].push_char(each)
    }

    previous = each
  }

  found.map(unicode.name_key)
}

fn continues_word(previous: Char, next: Char) -> Bool {
  if unicode.is_digit(next) { return unicode.is_digit(previous) }
  unicode.is_letter(previous) and not (unicode.is_lower(previous) and unicode.is_upper(next))
}
