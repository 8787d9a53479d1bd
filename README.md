# flatchart

Flattens a nested statechart into one plain function for each event, with every exit and entry
action worked out beforehand. It finds the combinations of states that can be reached, merges those
that behave identically, and writes a table that traces each state number back to the chart. The
output is a tiny subset of C that needs no library.

Build it with `stet release -o out/flatchart`. Then:

    out/flatchart examples/kettle.chart --table             # just the table
    out/flatchart examples/kettle.chart -o out/kettle.c     # the code, with the table at its top
    cc -Iout examples/kettle_demo.c -o out/demo && out/demo

A chart named `-` is read from standard input, and without `-o` the output is printed. The exit code
is 1 for a mistake in the chart, 2 for a wrong command line or a chart that can't be read, and 3 if
the output can't be written. A state that's never entered, or a transition that's never taken, gets
a warning.

## Charts

    chart lamp {                               # A comment runs to the end of the line.
      initial Off                              # Without this, the first state is the initial one.
      state Off { on press [charged] -> On }
      parallel On {                            # Its states are regions, which are all active.
        entry light, beep; exit darken
        on press -> Off
        state Level {
          state Dim { on press [held and not (hot or low)] -> Bright / beep }
          state Bright { entry boost; exit relax }
        }
        state Meter { on tick / count }
      }
    }

A transition is `on EVENT [CONDITION] -> TARGET / ACTION, ...`, and each of the last three parts may
be left out. An item ends at a line break or a `;`. A name is ASCII letters, digits and `_`, and
starts with a letter. Events, guards and actions need no declaration.

A target is a name, or a path such as `Level.Dim`. It's looked for beside the transition's own state
first, and then anywhere in the chart, where it must fit just one state. `.On.Level` starts from the top.

When an event arrives:
1. A state reacts only if no state inside it has an enabled transition. It then picks the first of
   its own that's enabled. If nothing reacts, the event is ignored.
2. Each region reacts for itself. If two transitions would exit the same state, the earlier region's
   is taken and the other is dropped.
3. All the exits run, from the inside out and later regions first. Then the transitions' actions
   run, and then all the entries, from the outside in and earlier regions first.

A transition with no target exits and enters nothing. If its source and target are the same, or one
is inside the other, the outer one is exited and entered again. If they're in different regions, so
is the parallel state. Otherwise the states around both stay active.

The chart itself is no such outer state, and is never exited. Its own entry actions run at the start,
and never on an event. Its own exit actions never run, though they're accepted and declared, with no
warning. A transition on the chart itself applies in every state. If it has a target, it exits every
active state, runs its actions, and enters the states down to its target. If the target lies in the
top-level state that was active, that state too is exited and entered again.

## The output

    // State  Active in the chart (line)
    //     0  Off (3)
    //     1  On.Level.Dim (8), On.Meter (11)
    //     2  On.Level.Bright (9), On.Meter (11)
    ...
    void lamp_on_tick(void) {
      switch (lamp_state) {
      case 1:
      case 2:
        lamp_do_count();
        return;
      }
    }

A merged state has several rows. An event's function is one `switch`, whose cases hold only calls,
`if`, an assignment to the state, `return`, and a forward `goto` where branches share their code.

You define `bool lamp_if_GUARD(void)` and `void lamp_do_ACTION(void)`. Call `lamp_start()` once, and
then `lamp_on_EVENT()` for each event.
- A guard is asked at most once for an event, and before any action runs. Guards are asked in the
  order in which they first appear in the chart, so each must be safe to ask at any time, and have
  no side effects.
- One event must finish before the next starts, so queue any that come from an action or an interrupt.

Regions multiply. Sixteen independent two-state regions make 65,536 states, which takes about 2 s
and 600 MB, and each further region doubles that. The only limits are memory, and the stack
for a condition that's nested more than 100,000 deep.

## What's proved, and what's tested

**Proved:**
- Given which transitions are enabled, none is taken if one in a state inside its own is enabled,
  and the event isn't lost. Applying that rule to all answers of the guards at once is only tested.
- No state exits before a state inside it, none is entered before a state around it, and the
  transitions' actions run between the two. Finding which states a transition leaves and enters is
  only tested.

**Checked on every run,** before anything is written:
- The merge. It's proved that if the check passes, each state runs the same actions as the one that
  it became, for any series of events and answers of the guards.
- That no transition leaves or enters the chart itself. It's proved that the actions worked out for
  an event then come only from its transitions and from states inside the chart.

**Only tested:** reading the chart, finding every reachable combination, merging all that can be
merged, the warnings, and the text of the code and the table. On random charts, the generated text
is run from every row of its table, for every event and all answers of the guards, and is compared
with a separate interpreter of the rules above. Scripts build the output with a C compiler, and run
charts of up to 200,000 states.
