// Writes a machine in the output language, which is a small subset of C.
//
// Every name starts with the chart's and a word for its kind, so none can be a keyword, and a
// guard, an action, an event and a tag may share a name.
import ./chart { Chart }
import ./layout { Check, Statement }
import ./machine { Machine }

pub fn code_for(source: Chart, flat: Machine) -> Text {
  name = source.name()
  var code = "#include <stdbool.h>\n"
  if not source.guards.is_empty() {
    code += "\n// Guards, which you define. They must have no side effects.\n"
    for guard in source.guards { code += "bool {name}_if_{guard}(void);\n" }
  }

  if not source.actions.is_empty() {
    code += "\n// Actions, which you define. They must not call the functions below.\n"
    for action in source.actions { code += "void {name}_do_{action}(void);\n" }
  }

  code += "\n{state_type(flat.reactions.size)} {name}_state;\n"
  code += "\n// Call this once, before any event.\nvoid {name}_start(void) \{\n"
  for action in flat.start_actions { code += "  {name}_do_{source.actions[action]}();\n" }
  code += "  {name}_state = 0;\n}\n"

  for event in 0..source.events.size { add_event(edit code, source, flat, event) }
  for tag, states in flat.states_by_tag(source.tags.size) {
    add_tag(edit code, source, tag, states)
  }

  code
}

// The smallest type that holds every state's number on any C compiler.
table state_type(states: Size) -> Str {
  0..=256      => "unsigned char"
  257..=65_536 => "unsigned short"
  else         => "unsigned long"
}

fn add_event(edit code: Text, source: Chart, flat: Machine, event: Size) {
  cases = layout.cases_for(flat, event)
  code += "\nvoid {source.name()}_on_{source.events[event]}(void) \{\n"
  if not cases.is_empty() {
    code += "  switch ({source.name()}_state) \{\n"
    for statements, states in cases { add_case(edit code, source, states, statements) }
    code += "  }\n"
  }

  code += "}\n"
}

fn add_case(edit code: Text, source: Chart, states: [Size], statements: [Statement]) {
  name = source.name()
  for state in states { code += "  case {state}:\n" }

  var depth = 2
  for statement in statements {
    if statement is :end_if { depth -= 1 }
    indent = if statement is :label(_) { 1 } else { depth }
    for _ in 0..indent { code += "  " }
    code += match statement {
      :call(action) => "{name}_do_{source.actions[action]}();\n"
      :set_state(state) => "{name}_state = {state};\n"
      :finish => "return;\n"
      :begin_if(checks) => "if ({checks.map(check => check_text(source, check)).join(" && ")}) \{\n"
      :end_if => "}\n"
      :jump(label) => "goto case_{states[0]}_{label};\n"
      :label(label) => "case_{states[0]}_{label}:\n"
    }

    if statement is :begin_if(_) { depth += 1 }
  }
}

fn check_text(source: Chart, check: Check) -> Text {
  "{if check.answer { "" } else { "!" }}{source.name()}_if_{source.guards[check.guard]}()"
}

// An event sets the state last, so its guards and actions get the answer from before it.
fn add_tag(edit code: Text, source: Chart, tag: Size, states: [Size]) {
  code += "\n"
  if tag == 0 {
    code += "// Tags. Unlike the functions above, these may be called from a guard or an action.\n"
  }

  code += "bool {source.name()}_is_{source.tags[tag]}(void) \{\n"
  if not states.is_empty() {
    code += "  switch ({source.name()}_state) \{\n"
    for state in states { code += "  case {state}:\n" }
    code += "    return true;\n  }\n"
  }

  code += "  return false;\n}\n"
}
