// Cards and jobs both have one statement on each line, made of words.

pub data Statement { line: Int, words: List<Text> }

pub spec fn Statement.begins_with(self, word: [u8]) -> Bool { @words.first() == word }

pub spec fn are_in_order(written: [Statement]) -> Bool {
  every j in 0..written.size {
    every i in 0..j { written[i].line < written[j].line }
  }
}

// A comment begins with a word that starts with "#".
spec fn words_of(line: [u8]) -> List<List<u8>> {
  words = line.word_list()
  words[..words.find_where(word => word.starts_with("#")) else words.size]
}

// Leaves out blank lines and comments.
pub fn split(text: Str) -> List<Statement> {
  // Each line that has words is a statement once, with its own number and words.
  spec lines = with_line_feeds(text).lines()
  claim every statement in result {
    1 <= statement.line <= lines.size
      and statement.words == words_of(lines[statement.line - 1])
      and not statement.words.is_empty()
  }

  claim every index, line in lines {
    words_of(line).is_empty() or any statement in result { statement.line == index + 1 }
  }

  claim every j in 0..result.size {
    every i in 0..j { result[i].line < result[j].line }
  }

  of_lines(with_line_feeds(text).lines())
}

// The same, for a caller that needs the lines too.
pub fn of_lines(lines: [Str]) -> List<Statement> {
  var statements = List<Statement>()
  for index, line in lines {
    words = split_words(line)
    if not words.is_empty() { statements.push(Statement { line: index + 1, words }) }
  }

  statements
}

// An editor or a terminal may show any of these as a line's end, so a comment mustn't run past one.
const line_endings: List<Text> = ["\r\n", "\r", "\u{b}", "\u{c}", "\u{85}", "\u{2028}", "\u{2029}"]

pub fn with_line_feeds(text: Str) -> Text {
  var plain = Text(text)
  for ending in line_endings { plain = plain.replace(ending, "\n") }
  plain
}

fn split_words(line: Str) -> List<Text> {
  claim result == words_of(line)

  var words = List<Text>()
  for word in line.words() {
    if word.starts_with("#") { break }
    words.push(word)
  }

  words
}

expect split("\u{feff}# a job\r\n\r\n  a\tb#1 # why\r\nc")
  == [Statement { line: 3, words: ["a", "b#1"] }, Statement { line: 4, words: ["c"] }]
