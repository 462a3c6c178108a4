// What the commands say on standard error about a line of their input.
import system

// An announcement that won't reach everyone.
pub data Report { line_number: Int, is_partly_sent: Bool = false, reason: Text }

pub fn Report.problem(self) -> Text {
  if @is_partly_sent { "partly sent: {@reason}" } else { "not sent: {@reason}" }
}

pub fn Report.warn(self, file: Str) { warn(file, @line_number, @problem()) }

pub fn warn(file: Str, line_number: Int, problem: Str) {
  Log.line("linebudget: {system.unquoted_line("{file}:{line_number}: {problem}")}")
}
