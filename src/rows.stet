// What a row of the file comes to. `line` is where the row starts, and the first line is 1.
import ./names { Name }

pub data Record { line: Int, name: Name }

// Whatever is wrong with the records is told in this one shape, whichever check finds it.
pub data Mistake { line: Int, message: Text }
