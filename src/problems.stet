// What can be wrong with a control file, and how each mistake is worded.
import system

pub data Problem { line: Int, reason: Reason }

pub type Reason =
  | not_utf8
  | stray_carriage_return
  | signed_file
  | missing_colon
  | lost_indentation
  | bad_field_name(Text)
  | duplicate_field(name: Text, first_line: Int)
  | no_fields
  | must_be_one_line(name: Text)
  | nothing_to_continue
  | false_blank
  | unexpected(expected: Text, found: Text)
  | entry_cut_short(expected: Text)
  | mixed_architectures
  | profile_lists_touch
  | alternatives_not_allowed
  | range_not_allowed

pub fn Reason.message(self) -> Text {
  match self {
    :not_utf8 => "the line isn't valid UTF-8"
    :stray_carriage_return => "a carriage return may only come just before a line feed"
    :signed_file => "signed files aren't supported, since tidying would break the signature"
    :missing_colon => "expected 'Name: value', or an indented continuation line"
    :lost_indentation => "this line isn't a field, so indent it if it continues the one above"
    :bad_field_name(name) =>
      "'{name}' isn't a field name, which is printable ASCII with no spaces and no leading '-'"
    :duplicate_field(name, first_line) => "{name} is already in this stanza, on line {first_line}"
    :no_fields => "there are no fields, and a control file needs at least one"
    :must_be_one_line(name) => "{name} must fit on one line, so it can't be continued"
    :nothing_to_continue =>
      "this indented line has no field to continue (write an empty line in a description as ' .')"
    :false_blank => "this line looks empty, but has a form feed or a vertical tab"
    :unexpected(expected, found) => "expected {expected}, but found '{found}'"
    :entry_cut_short(expected) => "expected {expected}, but the dependency ends here"
    :mixed_architectures => "either every architecture in the brackets has a '!', or none may"
    :profile_lists_touch => "dpkg needs a space between two lists of build profiles, as in <a> <b>"
    :alternatives_not_allowed => "this field can't have alternatives ('|')"
    :range_not_allowed => "this field can only give an exact version, with '='"
  }
}

fn problem_line(name: Str, problem: Problem) -> LogLine {
  system.unquoted_line("{name}:{problem.line}: {problem.reason.message()}")
}

pub fn report(name: Str, problems: [Problem]) {
  // Each mistake gets one line, in order.
  claim Log.line.calls.size == problems.size
  claim every index, call in Log.line.calls { call.args.s == problem_line(name, problems[index]) }

  for problem in problems { Log.line(problem_line(name, problem)) }
}
