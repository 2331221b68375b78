// Mistakes in the owner's files.

// What's wrong with a line of the table or of the edits. Lines count from 1.
pub data BadLine { line: Int, message: Text }
