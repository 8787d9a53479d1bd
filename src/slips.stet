// Refuses the two slips that README.md lists. Each would leave a chart that can be read, but that
// means something else. Nothing here moves the scanner.
part of parse

// The scanner has to be at whatever comes next after the state, past any separators.
fn Parser.check_for_forgotten_braces(self, name: Str, keyword_at: Size, name_at: Size) {
  next_at = @input.offset()
  if not is_indented_under(@input.text, keyword_at, next_at) { return }

  next_word = @input.rest[..@input.rest.skip(0, name_bytes)]
  if Item.from_name(next_word) is none { return }

  fail @input.error_at(
    name_at,
    "`{name}` is missing its braces, since line {@lines.line_at(next_at)} is indented under it",
  )
}

// Whether `outer_at` begins its line, and `inner_at` is on a later one that has the same
// indentation and more.
fn is_indented_under(text: Str, outer_at: Size, inner_at: Size) -> Bool {
  before = text.bytes[..outer_at].find_last_where(byte => not blanks.has(byte)) else return false
  if text[before] != '\n' { return false }

  (_, some(line)) = text[outer_at..inner_at].cut_last('\n') else return false
  is_deeper(line[..line.skip(0, blanks)], text[before + 1..outer_at])
}

// Only spaces and tabs count, and neither stands for the other. Most lines are indented alike, and
// the first test saves copying those.
fn is_deeper(inner: Str, outer: Str) -> Bool {
  inner != outer
    and inner.replace("\r", "").strip_prefix(outer.replace("\r", "")) is some(more)
    and not more.is_empty()
}

// A list's last name may not be a `history` from a later line than its comma. That's more likely
// the item, after a comma that was left behind. The scanner has to be on the last name's line.
fn Parser.check_for_leftover_comma(self, names: [Str], comma_at: Size, what: Str) {
  if names.last() != "history" or not @input.text_since(comma_at).has('\n') { return }

  line = @lines.line_at(@input.offset())
  fail @input.error_at(comma_at, "this comma makes the `history` on line {line} {what}")
}
