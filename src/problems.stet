// What can be wrong with a job or a card, in words for the person who wrote it.

// A fault in one line. The code that reads the file adds the line's number.
pub data Problem { message: Text }

// A fault in a file. One with no line is about the whole file.
pub data Refusal { line: Int?, message: Text }

pub fn Problem.at(self, line: Int) -> Refusal { Refusal { line, message: @message } }

pub fn Refusal.describe(self) -> Text {
  if @line is some(line) { "line {line}: {@message}" } else { @message }
}
