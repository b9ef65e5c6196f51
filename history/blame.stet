// Writes and reads a violation's line, which has to give its blame.
//
// The decoder takes a missing "introduced_by" for none, so a line that had lost it would reopen as
// inherited. An inherited violation's line therefore says "introduced_by":null, and a line with no
// such member is refused.

part of history

const inherited_ending = `,"introduced_by":null}`

// Whether a violation's line gives its blame in the way that saving does.
fn gives_blame_as_saved(violation: Violation, line: [u8]) -> Bool {
  violation.introduced_by is not none or line.ends_with(inherited_ending)
}

// Only a line that was rearranged by hand has to be parsed again.
fn gives_blame(violation: Violation, line: [u8]) -> Bool {
  if gives_blame_as_saved(violation, line) { return true }
  parsed = json.parse(line) catch _ { return false }
  parsed.root().get("introduced_by") is not none
}

fn add_violation(edit text: Text, violation: Violation) {
  proved require is_whole_lines(text)
  claim is_whole_lines(text)
  claim text.bytes.line_list().last() is some(line)
    and is_line_for(violation, line)
    and text.bytes.line_list() == (old text).bytes.line_list() + [line]

  start = text.size
  add_line(edit text, violation)

  // Violation's `writes_null` and the order of its fields see to this, so no record or label can
  // make it fail. But the JSON library only claims that a line decodes to its value, which one with
  // no null would too. The proof that a saved history reopens needs the ending, so it's checked. If
  // the library or Violation changes, it's better to stop than to save what may not reopen.
  if not gives_blame_as_saved(violation, text.bytes[start..text.size - 1]) {
    panic("a line has to say that its violation is inherited, or it won't reopen")
  }
}

fn read_violation(lines: [Str], at: Int) -> Violation fails BadHistory {
  proved require 0 <= at < lines.size
  claim every written: Violation {
    if is_line_for(written, lines[at]) { succeeds and result == written }
  }

  violation = read_line<Violation>(lines, at)
  if not gives_blame(violation, lines[at]) {
    fail :unreadable_line(at + 1, `"introduced_by": is needed`)
  }

  violation
}

// What the claims mean by a violation's line. It doesn't call the functions that it's a check on.
spec fn is_line_for(violation: Violation, line: [u8]) -> Bool {
  json.spells(line, violation)
    and (violation.introduced_by is not none or line.ends_with(inherited_ending))
}
