// Why a marker can't be read.

pub table Mistake      | advice: Str {
  bad_severity         | "expected hint, note, info, warning or error"
  bad_offset           | "expected a line offset such as @+1 or @-2"
  bad_columns          | "expected columns such as 5 or 5-9"
  no_fragment          | "expected a piece of the message in double quotes"
  unclosed_quote       | "the closing quote is missing"
  bad_escape           | `a backslash has to begin \\, \" or \x{HEX}`
  unclosed_marker      | "the comment has to be closed after the quoted text"
  trailing_text        | "only another marker can follow a marker on its line"
  near_miss            | "write the opening text with just the blanks that the style has, as in //~ and not // ~"
  touches_code         | "put a blank before the marker, or drop the extra character, as in //~ and not ///~"
  needs_configurations | "a list of names needs configurations, so use check_runs, compare_runs or rewrite_runs"
  bad_list             | "expected a list of configurations such as [strict] or [strict,py3.8]"
  repeated_name        | "the list names a configuration twice"
  undeclared_name      | "the list names a configuration that wasn't declared"
}

pub data BadMarker { line: Size, mistake: Mistake }

BadMarker is Shown {
  fn text(self) -> Text { "line {@line}: bad marker: {@mistake.advice}" }
}
