// Recognizes the words in which browsers report a stack overflow.
import unicode
import ./reports { Report }

pub fn is_stack_overflow(report: Report) -> Bool {
  // A report may have no message, but Chrome also puts it on the stack's first line.
  says_overflow(report.message else "") or says_overflow((report.stack else "").cut('\n').0)
}

// The whole text has to be a browser's, since an ordinary error can quote its words.
fn says_overflow(text: Str) -> Bool {
  sentence = unicode.trim(text).trim_suffix(".")
  thrown = sentence.strip_prefix("Uncaught (in promise) ") else sentence.trim_prefix("Uncaught ")
  words = thrown.strip_prefix("RangeError: ") else thrown.trim_prefix("InternalError: ")
  words == "Maximum call stack size exceeded" or words == "too much recursion"
}
