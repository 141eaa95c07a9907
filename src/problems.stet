// What can be wrong with a job or a card, in words for the person who wrote it.

// A fault in one line. The code that reads the file adds the line's number.
pub data Problem { message: Text }
