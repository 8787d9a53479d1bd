// Reads a chart's text. README.md describes the language.
part slips

import scan
import ./chart { Chart, Condition, History, Span, State }
import ./numbering { Numbering }
import ./targets { Target }

const blanks = ascii_set(" \t\r")
const separators = ascii_set(" \t\r\n;")
const name_bytes = ascii_set_where(c => c is 'a'..='z' | 'A'..='Z' | '0'..='9' | '_')

// What may stand inside braces. Each begins with its case's name.
type Item = state | parallel | initial | history | tag | entry | exit | on

// A state whose closing brace hasn't been read yet.
type OpenState {
  state: Size,
  offset: Size,
  initial: (Text, Size)? = none,
  history_at: Size? = none,
}

// A transition as it's written. Its target may be a state that comes later.
type Draft {
  line: Int,
  source: Size,
  event: Size,
  condition: Condition,
  target: (Target, Size)?,
  is_afresh: Bool,
  actions: List<Size>,
}

type Parser {
  input: scan.Scanner,
  lines: scan.LineIndex,
  states: List<State> = [],
  open: List<OpenState> = [],
  drafts: List<Draft> = [],
  directory: targets.Directory = targets.Directory.new(),
  events: Numbering<Str> = numbering.new(),
  guards: Numbering<Str> = numbering.new(),
  actions: Numbering<Str> = numbering.new(),
  tags: Numbering<Str> = numbering.new(),
}

// Fails with a scan.ParseError for the first mistake that it finds.
pub fn parse(text: Str) -> Chart {
  var parser = Parser { input: scan.new(text), lines: scan.LineIndex.new(text) }
  parser.read_chart()
  var parsed = Chart(
    take parser.states,
    names_of(parser.events),
    names_of(parser.guards),
    names_of(parser.actions),
    names_of(parser.tags),
  )
  for draft in take parser.drafts {
    target = draft.target.map(((written, offset)) => {
      parser.directory.find(parsed.states, draft.source, written) catch e {
        fail parser.input.error_at(offset, e.message)
      }
    })

    parsed.add_transition(
      draft.line, draft.source, draft.event, draft.condition, target, draft.is_afresh,
      draft.actions,
    )
  }

  parsed
}

fn names_of(names: Numbering<Str>) -> List<Text> { names.items.map(name => "{name}") }

// Skips blanks and a comment, but not a line break, and returns the offset of what follows.
fn Parser.skip_blanks(edit self) -> Size {
  @input.skip_while(blanks)
  if @input.peek_byte() == '#' { _ = @input.eat_until('\n') }
  @input.offset()
}

fn Parser.eat(edit self, punctuation: Str) -> Bool {
  _ = @skip_blanks()
  @input.eat(punctuation)
}

// The word has to be on this line, though `eat_keyword` alone would skip a line break.
fn Parser.eat_word(edit self, word: Str) -> Bool {
  _ = @skip_blanks()
  @input.rest.starts_with(word) and @input.eat_keyword(word, name_bytes)
}

fn Parser.skip_lines(edit self) {
  while @eat("\n") {}
}

// Skips all that may lie between two items, comments included.
fn Parser.skip_separators(edit self) {
  loop {
    @input.skip_while(separators)
    if not @input.eat("#") { return }
    _ = @input.eat_until('\n')
  }
}

fn Parser.read_name(edit self, what: Str) -> Str {
  start = @skip_blanks()
  name = @input.eat_while(name_bytes)
  if name.is_empty() or not name[0].is_letter() { fail @input.error_at(start, "expected {what}") }
  name
}

fn Parser.read_chart(edit self) {
  _ = @input.eat("\u{feff}")
  @skip_lines()
  start = @input.offset()
  if @input.eat_while(name_bytes) != "chart" { fail @input.error_at(start, "expected `chart`") }

  name = @read_name("the chart's name")
  if not @eat("\{") { fail @input.error("expected `\{`") }
  @open_state(name, start, is_parallel: false)

  while copy @open.last() is some(innermost) {
    @skip_separators()
    if @input.is_at_end() {
      unclosed = @states[innermost.state].name
      fail @input.error_at(innermost.offset, "`{unclosed}` has no closing brace")
    }

    if @eat("}") { @close_state() } else { @read_item(innermost.state) }
  }

  @skip_lines()
  if not @input.is_at_end() { fail @input.error("expected nothing after the chart") }
}

fn Parser.read_item(edit self, state: Size) {
  start = @skip_blanks()
  item = Item.from_name(@input.eat_while(name_bytes))
    else fail @input.error_at(start, "expected {item_words()}")
  match item {
    // A state's own items may follow its `{` on the same line, so it needn't end there.
    :state | :parallel => return @read_state(state, start, is_parallel: item is :parallel)
    // This checks its end before its place, so that `history deeper` is blamed on the wrong word.
    :history => return @read_history(state, start)
    :initial => @read_initial()
    :tag => @states[state].tags += @read_tags()
    :entry => @states[state].on_entry += @read_actions()
    :exit => @states[state].on_exit += @read_actions()
    :on => @read_transition(state)
  }

  @expect_item_end()
}

// Lists them for a message, as in "`a`, `b` or `c`".
fn item_words() -> Text {
  words = Item.all.map(item => "`{item.name}`")
  "{words[..words.size - 1].join(", ")} or {words[words.size - 1]}"
}

fn Parser.expect_item_end(edit self) {
  _ = @skip_blanks()
  if @input.peek_byte() is some(next) and next is not '\n' | ';' | '}' {
    fail @input.error("expected the end of the line")
  }
}

fn Parser.read_state(edit self, parent: Size, keyword_at: Size, is_parallel: Bool) {
  start = @skip_blanks()
  name = @read_name("a state's name")
  if @directory.child(parent, name) is some(twin) {
    fail @input.error_at(start, "there's already a state `{name}` on line {@states[twin].line}")
  }

  @open_state(name, start, is_parallel)
  if @eat("\{") { return }

  @expect_item_end()
  @skip_separators()
  @check_for_forgotten_braces(name, keyword_at, start)
  @close_state()
}

fn Parser.open_state(edit self, name: Str, offset: Size, is_parallel: Bool) {
  state = @states.size
  parent = @open.last()?.state
  if parent is some(outer) {
    @states[outer].children.push(state)
    @directory.add(outer, name, state)
  }

  @open.push(OpenState { state, offset })
  @states.push(State {
    name,
    line: @lines.line_at(offset),
    kind: if is_parallel { :parallel } else { :simple },
    history: none,
    span: Span { first: state, end: state + 1 },
    parent,
    children: [],
    on_entry: [],
    on_exit: [],
    tags: [],
  })
}

fn Parser.close_state(edit self) {
  OpenState { state, offset, initial, history_at } = @open.pop() else panic("a state is open")
  end = @states.size
  edit closed = @states[state]
  closed.span = Span { first: state, end }

  if history_at is some(at) and closed.children.is_empty() {
    fail @input.error_at(at, "`{closed.name}` has no states inside it for `history` to remember")
  }

  if initial is some((name, at)) {
    if closed.kind is :parallel {
      fail @input.error_at(at, "a parallel state has no `initial`, since all its regions start")
    }

    child = @directory.child(state, name)
      else fail @input.error_at(at, "`{name}` isn't a state directly inside `{closed.name}`")
    closed.kind = :compound(child)
  } else if closed.children.first() is some(first) {
    if closed.kind is :simple { closed.kind = :compound(first) }
  } else if closed.kind is :parallel or state == chart.root {
    fail @input.error_at(offset, "`{closed.name}` needs a state inside it")
  }
}

fn Parser.read_initial(edit self) {
  start = @skip_blanks()
  name = @read_name("a state's name")
  edit innermost = @open[@open.size - 1]
  if innermost.initial is not none { fail @input.error_at(start, "`initial` is given twice") }
  innermost.initial = (name, start)
}

fn Parser.read_history(edit self, state: Size, start: Size) {
  history: History = if @eat_word("deep") { :deep } else { :shallow }
  @expect_item_end()
  if state == chart.root {
    fail @input.error_at(start, "the chart itself has no `history`, since it's never exited")
  }

  if @states[state].history is not none { fail @input.error_at(start, "`history` is given twice") }
  if history is :shallow and @states[state].kind is :parallel {
    fail @input.error_at(start, "a parallel state enters all its regions, so write `history deep`")
  }

  @states[state].history = history
  @open[@open.size - 1].history_at = start
}

fn Parser.read_actions(edit self) -> List<Size> {
  names = @read_names("an action's name")
  @actions.number_each(names)
}

fn Parser.read_tags(edit self) -> List<Size> {
  names = @read_names("a tag's name")
  @tags.number_each(names)
}

// A line may be broken after a comma.
fn Parser.read_names(edit self, what: Str) -> List<Str> {
  var names = List<Str>(), last_comma: Size? = none
  loop {
    names.push(@read_name(what))
    after_name = @skip_blanks()
    if not @eat(",") { break }

    last_comma = after_name
    @skip_lines()
  }

  if last_comma is some(comma) { @check_for_leftover_comma(names, comma, what) }
  names
}

fn Parser.read_transition(edit self, source: Size) {
  line = @lines.line_at(@input.offset())
  name = @read_name("an event's name")
  event = @events.number(name)
  condition = if @eat("[") { @read_enclosed("]") } else { :all([]) }
  target = if @eat("->") { some(@read_target()) } else { none }
  after_target = @skip_blanks()
  is_afresh = @eat_word("afresh")
  if is_afresh and target is none {
    fail @input.error_at(after_target, "`afresh` needs a target before it")
  }

  actions: List<Size> = if @eat("/") { @read_actions() } else { [] }
  @drafts.push(Draft { line, source, event, condition, target, is_afresh, actions })
}

fn Parser.read_target(edit self) -> (Target, Size) {
  start = @skip_blanks()
  var target = Target { is_from_top: @eat("."), names: [] }
  loop {
    target.names.push(@read_name("a state's name"))
    if not @eat(".") { return (target, start) }
  }
}

// Inside a condition, a line break is just a blank.
fn Parser.eat_operator(edit self, operator: Str) -> Bool {
  @skip_lines()
  @input.eat_keyword(operator, name_bytes)
}

// Reads a condition and the bracket that closes it. `not` binds tightest, and `or` loosest.
fn Parser.read_enclosed(edit self, bracket: Str) -> Condition {
  var choices = List<Condition>()
  while choices.is_empty() or @eat_operator("or") {
    var factors = List<Condition>()
    while factors.is_empty() or @eat_operator("and") { factors.push(@read_factor()) }
    choices.push(:all(factors))
  }

  if not @eat(bracket) { fail @input.error("expected `and`, `or` or `{bracket}`") }
  :one(choices)
}

fn Parser.read_factor(edit self) -> Condition {
  if @eat_operator("not") { return :negated(@read_factor()) }
  if @eat("(") { return @read_enclosed(")") }

  start = @input.offset()
  name = @read_name("a guard's name")
  if name is "and" | "or" { fail @input.error_at(start, "expected a guard's name") }
  :guard(@guards.number(name))
}
