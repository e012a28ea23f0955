// Runs `axes explain`.
import ../explain
import ./input { read_code }
import ./output { print_lines }

pub fn explain_code(code: Str) { print_lines(explain.explanation(read_code(code))) }
