// How text reaches the terminal. A name in a dump or a symbol file mustn't be able to forge a line,
// or to control the terminal.
import io
import printf
import system

// Lists, folds and groups compare text in this form, so that they agree with what the user sees.
pub fn as_printed(text: Str) -> Text { printf.replace_control_chars(text) }

pub fn print_line(line: Str) { Console.print(as_printed(line)) }

pub fn complain(message: Str) { io.print_error("crashdump: {system.unquoted_line(message)}") }
