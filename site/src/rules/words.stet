import text_search
import unicode

// The runs of letters in a text, in lower case and without accents.
pub fn words_of(text: Str) -> List<Text> {
  unicode
    .split_where(text_search.fold(text), c => not unicode.is_letter(c))
    .filter(word => not word.is_empty())
    .map(word => Text(word))
}

// The keywords are in lower case, with spaces between them.
pub fn has_any(text: Str, keywords: Str) -> Bool {
  words_of(text).any(word => keywords.words().any(it => it == word))
}
