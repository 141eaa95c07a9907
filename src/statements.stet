// Cards and jobs both have one statement on each line, made of words.

pub data Statement { line: Int, words: List<Text> }

// Leaves out blank lines and comments. A comment begins with a word that starts with "#".
pub fn split(text: Str) -> List<Statement> {
  var statements = List<Statement>()
  for index, line in text.lines() {
    var words = List<Text>()
    for word in line.words() {
      if word.starts_with("#") { break }
      words.push(word)
    }

    if not words.is_empty() { statements.push(Statement { line: index + 1, words }) }
  }

  statements
}

expect split("\u{feff}# a job\r\n\r\n  a\tb#1 # why\r\nc")
  == [Statement { line: 3, words: ["a", "b#1"] }, Statement { line: 4, words: ["c"] }]
