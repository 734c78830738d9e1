// Something that's wrong in a typed file. Lines are counted from 1.
pub data Mistake { line: Int, message: Text }
