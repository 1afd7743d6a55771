// What the checker has to say about a file.

pub data Problem { line: Int, message: Text }

// The failure for a file that has mistakes in it.
pub data Rejected { errors: List<Problem> } where errors.size > 0

// Fails if there are any errors, and lists them in the order of their lines.
pub fn reject_if_any(errors: [Problem]) {
  claim fails == (errors.size > 0)

  if errors.size > 0 {
    fail Rejected { errors: errors.sorted_by(error => error.line) }
  }
}
