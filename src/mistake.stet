// How the readers of the group file and the tally say what's wrong.

// `line` is none if no one line is at fault.
pub data Mistake { line: Int?, message: Text }
