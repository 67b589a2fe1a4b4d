// Only a line feed ends a line, in a crontab or in a list of changes. A carriage return may look as
// if it did, and so hide the lines that follow it.

// One in the white space at either end, as in CRLF, hides nothing.
pub fn is_inside(line: Str) -> Bool { line.trim().has('\r') }
