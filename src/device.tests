// Runs generated code from its text, a line at a time, as a device would. It panics on any line
// that the output language doesn't have.

pub data Device { lines: List<Text>, prefix: Text }

pub data Call { state: Int, actions: List<Text> = [], asked: List<Text> = [] }

pub fn load(code: Str, chart_name: Str) -> Device {
  Device { lines: code.lines().map(line => "{line.trim()}"), prefix: "{chart_name}_" }
}

fn between(line: Str, before: Str, after: Str) -> Str? {
  (try line.strip_prefix(before)).strip_suffix(after)
}

// The position of the brace that closes the one on the line `at`.
fn Device.block_end(self, at: Int) -> Int {
  var end = at, depth = 1
  while depth > 0 {
    end += 1
    if @lines[end].ends_with("\{") { depth += 1 }
    if @lines[end] == "}" { depth -= 1 }
  }

  end
}

fn Device.holds(self, condition: Str, true_guards: [Text], edit call: Call) -> Bool {
  if not call.actions.is_empty() { panic("a guard is asked after an action") }
  for check in condition.split_text(" && ") {
    guard = between(check.trim_prefix("!"), "{@prefix}if_", "()") else panic("a bad check")
    call.asked.push(guard)
    if true_guards.has(guard) == check.starts_with("!") { return false }
  }

  true
}

// `function` is such as "start" or "on_press", and `true_guards` are the guards that say yes.
pub fn Device.call(self, function: Str, state: Int, true_guards: [Text]) -> Call {
  first = @lines.find("void {@prefix}{function}(void) \{") else panic("no function {function}")
  end = @block_end(first)
  var call = Call { state }, at = first + 1
  while at < end and @lines[at] != "return;" {
    line = @lines[at]
    if line == "switch ({@prefix}state) \{" {
      at += @lines[at..end].find("case {state}:") else break
    } else if between(line, "{@prefix}do_", "();") is some(action) {
      if call.state != state { panic("an action runs after the state is set") }
      call.actions.push(action)
    } else if between(line, "{@prefix}state = ", ";") is some(number) {
      call.state = number.to_int() else panic("a bad number")
    } else if between(line, "if (", ") \{") is some(condition) {
      if not @holds(condition, true_guards, edit call) { at = @block_end(at) }
    } else if between(line, "goto ", ";") is some(label) {
      if @lines[first..end].count(other => other == "{label}:") != 1 { panic("a bad label") }
      at += @lines[at..end].find("{label}:") else panic("a jump backward")
    } else if line != "}" and between(line, "case", ":") is none {
      panic("an unknown statement: {line}")
    }

    at += 1
  }

  call
}

// What a tag's function returns in this state.
pub fn Device.is_true(self, tag: Str, state: Int) -> Bool {
  first = @lines.find("bool {@prefix}is_{tag}(void) \{") else panic("no function for {tag}")
  body = @lines[first + 1..@block_end(first)]
  if body.join(" ") == "return false;" { return false }
  if body[0] != "switch ({@prefix}state) \{"
      or body.last_items(3).join(" ") != "return true; } return false;" {
    panic("an unknown body for {tag}")
  }

  cases = body[1..body.size - 3]
  numbers = cases.map(line => between(line, "case ", ":")?.to_int() else panic("a bad case"))
  if numbers != Set.of(numbers).keys().sorted() { panic("the cases don't rise") }
  numbers.has(state)
}
