// A mistake in one of the user's files. The message says where it is and what's wrong.
pub data Invalid { message: Text }

pub fn in_file(file: Str, problem: Str) -> Invalid { Invalid { message: "{file}: {problem}" } }

pub fn on_line(file: Str, line: Size, problem: Str) -> Invalid {
  Invalid { message: "{file}, line {line}: {problem}" }
}
