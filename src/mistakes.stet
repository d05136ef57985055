// Something that the director has to mend, and the line of the sheet that it's on.
pub data Mistake { line_number: Int, message: Text }
