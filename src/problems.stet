// What the checker has to say about a file.

pub data Problem { line: Int, message: Text }

// The failure for a file that has mistakes in it.
pub data Rejected { errors: List<Problem> } where errors.size > 0

// Lists the errors in the order of their lines.
pub fn rejection(errors: [Problem]) -> Rejected {
  Rejected { errors: errors.sorted_by(error => error.line) }
}
