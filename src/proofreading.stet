// Looks in a file, which she may have edited by hand, for the table and the verdicts that a save
// would typeset now.
//
// Both are cut into passages, one for the table and one for each law. The file needs each of those
// in order, and each passage needs its words in order. Anything else may come between them.
import ./analysis { Analysis }
import ./latex

// The words, commands and signs from one `\item` or `\end` to the next. A verdict has to be in its
// own law's passage, so that nothing which she writes further on passes for it.
type Passage = List<Text>

pub fn has_table_and_verdicts(file: [u8], analysis: Analysis) -> Bool {
  wanted = passages(latex.rows(analysis.grid()) + latex.items(analysis).join(""))
  has_in_order(passages(file), wanted, has_words_of)
}

fn has_words_of(found: Passage, wanted: Passage) -> Bool {
  has_in_order(found, wanted, (a, b) => a == b)
}

// Each of `wanted` is matched by one of `found`, in the same order.
fn has_in_order<T>(found: [T], wanted: [T], matches: fn(T, T) -> Bool) -> Bool {
  var matched_count = 0
  for candidate in found {
    if wanted.get(matched_count) is some(next) and matches(candidate, next) { matched_count += 1 }
  }

  matched_count == wanted.size
}

fn passages(source: [u8]) -> List<Passage> {
  var texts: List<Text> = [""]
  for word in typeset_words(source) {
    if word == `\item` or word == `\end` { texts.push("") }
    texts[texts.size - 1].add("{word.utf8_lossy()} ")
  }

  texts.map(text => without_unchecked(text).words().map(word => copy word))
}

// A law that hasn't been fully checked has no verdict, so its passage ends with the law. On the
// screen it then asks for no more than that, and in the file no remark after it counts as one.
fn without_unchecked(passage: Str) -> Str {
  if passage.starts_with(`\item `) { passage.cut_text(latex.unchecked).0 } else { passage }
}

const letters = ascii_set_where(byte => byte.is_letter())

// The words, commands and signs outside comments, apart from the dot, which she may replace.
fn typeset_words(text: [u8]) -> List<[u8]> {
  var words = List<[u8]>(), at = 0
  while at < text.size {
    end = match text[at] {
      '%' => at + text[at..].find_or_end('\n')
      '\\' if at + 1 < text.size => max(text.skip(at + 1, letters), at + 2)
      else => max(text.skip(at, letters), at + 1)
    }

    word = text[at..end]
    if word[0] != '%' and not word[0].is_space() and word != `\cdot` { words.push(word) }
    at = end
  }

  words
}
