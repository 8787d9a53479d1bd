# flatchart

flatchart is for device programmers who like to design with nested states, but can't afford a library
that interprets them. It turns a statechart into one plain C function for each event, with every exit
and entry action worked out beforehand. It finds the combinations of states that can be reached,
merges those that behave identically, and writes a table that traces each state number back to the
chart. The output is a tiny subset of C that needs no library.

## A first example

Build the tool with `stet release -o out/flatchart`, and save this chart as out/door.chart. The door
opens on a push, but only if it's unlocked, and its light is on while it's open.

    chart door {
      state Shut { on push [unlocked] -> Open / chime }
      state Open { entry light_on; exit light_off; on pull -> Shut }
    }

This command turns the chart into C:

    out/flatchart out/door.chart -o out/door.c

The file out/door.c then holds the table of state numbers, and a function for each event:

    // Generated by flatchart. Edit the chart `door`, and not this file.
    //
    // State  Active in the chart (line)
    //     0  Shut (2)
    //     1  Open (3)

    #include <stdbool.h>

    // Guards, which you define. They must have no side effects.
    bool door_if_unlocked(void);

    // Actions, which you define. They must not call the functions below.
    void door_do_chime(void);
    void door_do_light_on(void);
    void door_do_light_off(void);

    unsigned char door_state;

    // Call this once, before any event.
    void door_start(void) {
      door_state = 0;
    }

    void door_on_push(void) {
      switch (door_state) {
      case 0:
        if (door_if_unlocked()) {
          door_do_chime();
          door_do_light_on();
          door_state = 1;
          return;
        }
        return;
      }
    }

    void door_on_pull(void) {
      switch (door_state) {
      case 1:
        door_do_light_off();
        door_state = 0;
        return;
      }
    }

You write the guards and the actions, start the chart once, and call a function whenever its event
happens. Save this as out/demo.c:

    #include <stdio.h>
    #include "door.c"

    static bool unlocked;

    bool door_if_unlocked(void) { return unlocked; }
    void door_do_chime(void) { puts("chime"); }
    void door_do_light_on(void) { puts("light on"); }
    void door_do_light_off(void) { puts("light off"); }

    int main(void) {
      door_start();
      door_on_push();  // Nothing happens, since the door is locked.
      unlocked = true;
      door_on_push();
      door_on_pull();
      return 0;
    }

Then build it and run it:

    cc out/demo.c -o out/demo && out/demo

It prints the actions as they run:

    chime
    light on
    light off

There's a larger example, with nested and parallel states, in examples/kettle.chart and
examples/kettle_demo.c.

## The command

    out/flatchart CHART [-o FILE] [--table]

The command prints the code, or writes it to the file that `-o` names. With `--table`, it writes just
the table. A chart named `-` is read from standard input.

The exit code is 1 for a mistake in the chart, 2 for a wrong command line or a chart that can't be
read, and 3 if the output can't be written. A state that's never entered, or a transition that's
never taken, gets a warning.

`-o` replaces its file whole or not at all. It refuses to replace the chart, but can't recognize one
that another program changed on its way through a pipe.

## Charts

A chart holds states, which may hold states of their own, entry and exit actions, and transitions:

    chart lamp {                               # A comment runs to the end of the line.
      initial Off                              # Without this, the first state is the initial one.
      state Off { on press [charged] -> On }
      parallel On {                            # Its states are regions, which are all active.
        entry light, beep; exit darken
        on press -> Off
        state Level {
          state Dim { on press [held and not (hot or low)] -> Bright / beep }
          state Bright { entry boost; exit relax }
        }
        state Meter { on tick / count }
      }
    }

A transition is `on EVENT [CONDITION] -> TARGET / ACTION, ...`, and each of the last three parts may
be left out. An item ends at a line break or a `;`. A name is ASCII letters, digits and `_`, and
starts with a letter. Events, guards, actions and tags need no declaration.

A target is a name, or a path such as `Level.Dim`. It's looked for beside the transition's own state
first, and then anywhere in the chart, where it must fit just one state. `.On.Level` starts from the
top.

When an event arrives:
1. A state reacts only if no state inside it has an enabled transition, even one that has no target
   or is dropped. It then picks the first of its own that's enabled. If nothing reacts, the event is
   ignored.
2. Each region reacts for itself. If two transitions would exit the same state, the earlier region's
   is taken and the other is dropped.
3. All the exits run, from the inside out and later regions first. Then the transitions' actions
   run, and then all the entries, from the outside in and earlier regions first.

So an earlier region's transition with a target, however small a step it is, drops a later region's
`-> Fault` on the same event. A region that watches for faults should be written first.

A transition with no target exits and enters nothing. If its source and target are the same, or one
is inside the other, the outer one is exited and entered again. If they're in different regions, so
is the parallel state. Otherwise the states around both stay active.

The chart itself is no such outer state, and is never exited. Its own entry actions run at the start,
and never on an event. Its own exit actions never run, though they're accepted and declared, with no
warning. A transition on the chart itself applies in every state. If it has a target, it exits every
active state, runs its actions, and enters the states down to its target. If the target lies in the
top-level state that was active, that state too is exited and entered again.

## History

A state with history goes back to where it was when it's entered again:

    chart washer {
      state Select { on start -> Run afresh }    # A new wash starts at Fill.
      state Run {
        history
        on pause -> Paused
        state Fill { entry open_valve; on tick [full] -> Wash }
        state Wash { entry drum_on }
      }
      state Paused { on start -> Run; on cancel -> Select }    # This resumes Fill or Wash.
    }

A state's history acts whenever it's entered with no target inside it: as the target itself, as an
initial state, as a region or as a resumed child.
- With `history`, it enters the child that was active when it was last exited. That child is then
  entered as usual, by its own history or its initial state.
- With `history deep`, it enters all the states that were active inside it when it was last exited,
  in every region. Transitions that stay inside it are unaffected.

With nothing remembered, as at the start, a state enters its initial one. Resumed states run their
entry actions, in the usual order. A state that's exited and entered by one transition resumes what
that exit left. If the target lies inside a state, that state's history isn't used at all, even for
its other regions. Every other state that's entered still uses its own.

`afresh` may follow a target, as in `on start [shut] -> Run afresh / beep`. After the exits and before
the entries, the target and every state inside it forget what they remember, whether they're entered
or not. No other state forgets.

A state may have one such item, if it has states inside it, and a parallel state's has to be
`history deep`. The chart itself can't have one. `history`, `deep` and `afresh` can still be names.

## Tags

Tags let your own code ask what the chart is doing by name, as in `if (!kettle_is_busy()) sleep();`,
where a state's number may change with any edit.

    chart kettle {
      state Idle { on boil [has_water] -> Heating }
      state Heating { tag busy, hot; entry heat_on; exit heat_off; on tick [boiling] -> Cooling }
      state Cooling { tag hot; on tick [cool] -> Idle / chime }
    }

Each tag gets a function, which is true just when some active state has that tag. A state that's only
remembered isn't active.

    bool kettle_is_hot(void) {
      switch (kettle_state) {
      case 1:
      case 2:
        return true;
      }
      return false;
    }

These functions end the code, in the order in which the tags first appear. Unlike the others, they
may be called from a guard or an action. During an event, they answer as they did before it. The
actions of `kettle_start()` get the answers that hold after it, since the state begins as 0.

`tag` takes one name or more, and may stand in any state, parallel state or the chart itself. It may
be repeated, and adds up. Several states may have the same tag, and naming one twice is harmless. A
tag may share its name with a state, event, guard or action, and `tag` can still be a name. A
misspelled tag is a new tag, and gets no warning.

Adding a tag never changes which actions run, or their order. But two combinations only share a number
if the same tags are true in them, now and after any events. So a new tag may renumber the states and
add to them, up to one for each row of the table. The table doesn't show tags.

## The output

This is part of the code for the lamp above:

    // State  Active in the chart (line)
    //     0  Off (3)
    //     1  On.Level.Dim (8), On.Meter (11)
    //     2  On.Level.Bright (9), On.Meter (11)
    ...
    void lamp_on_tick(void) {
      switch (lamp_state) {
      case 1:
      case 2:
        lamp_do_count();
        return;
      }
    }

A merged state has several rows. An event's function is one `switch`, whose cases hold only calls,
`if`, an assignment to the state, `return`, and a forward `goto` where branches share their code.

A combination is the active states together with what the inactive ones remember, and the one state
number holds it all. A row has a clause for each inactive state that remembers something:

    Off (2); On.Run remembers Wash (8); On.Panel remembers Fan.Fast (12), Lamp.Dark (15)

A clause names the remembered child, or for deep history the innermost remembered states, by their
paths below that state. Remembering just what a first entry would give is the same as remembering
nothing, and has no clause. Rows that behave identically share a number, whatever they remember.

You define `bool lamp_if_GUARD(void)` and `void lamp_do_ACTION(void)`. Call `lamp_start()` once, and
then `lamp_on_EVENT()` for each event.
- A guard is asked at most once for an event, and before any action runs. Guards are asked in the
  order in which they first appear in the chart, even where another order would give far less code.
  So each must be safe to ask at any time, and have no side effects.
- One event must finish before the next starts, so queue any that come from an action or an interrupt.

## Slips that are refused

Some slips leave a chart that could be read, but means something else. Each of these is refused as a
mistake. A slip outside these rules isn't noticed.

**Forgotten braces** would give a state's items to its parent:

    state Heating
      entry heat_on

It's a mistake, on the state's line, if a state without braces begins its line, and the next item, of
any kind, begins a later line with that same indentation and more. Spaces and tabs are compared as
they're written. Blank lines, comments and a `;` between them make no difference. So an item with only
a `;` before it still begins its line, and its indentation is what comes before the `;`. The state
itself doesn't begin its line if a `;` stands before it. A closing brace isn't an item, and the rule
doesn't look past one, so a state that's the last in its parent has no next item. Indentation means
nothing anywhere else.

**A comma left before `history`** would make it a name and leave the state with no history:

    tag busy,
    history

It's a mistake, on the comma's line, if the last name in a list is `history`, and it stands on a later
line than the comma before it. That goes for the lists after `tag`, `entry`, `exit` and `/`.
Everywhere else, `history` is still a usable name.

## Limits on size and time

A small chart can give a great deal of code, with no warning:
- **Regions multiply the states.** Sixteen independent two-state regions make 65,536 states, which
  takes about 2 s and 600 MB, and each further region doubles that.
- **History multiplies them too.** While a state is inactive, every combination is repeated for each
  thing that it may remember: each child, or for deep history each combination inside it. Six modes
  that each remember one of four settings make 24,576 rows and 6 MB of C, where they'd make 24 rows
  without history. Eight make 524,288 rows and 140 MB. Merging takes what can't matter out of the
  code, but not out of the table. `afresh` only forgets on the way in, so it doesn't save the rows in
  which its target is inactive.
- **Regions that guard the same event multiply its code,** since every mix of their actions is
  written out. Ten two-state regions, each with a guard of its own on `tick`, give 230 MB of C.
- **Guards that belong together should first appear together.** If `[on1 or on2 or ...]` comes before
  `[on1 and hot1 or on2 and hot2 or ...]`, each pair doubles the code, and 20 pairs give 220 MB. With
  the paired condition written first, it's 3 KB.

Regions that guard the same event are cheap if their transitions have no target and either no actions
or all the same ones, or if they clash so that only the earliest is taken. Otherwise each region may
double the time and memory even where the code stays small, as when each goes back to its own state.

Two other kinds of chart are slow:
- **Hundreds of guarded transitions are slow** if they're written against the order in which their
  guards first appear. 384 of them over 50 states take about two minutes.
- **A long ring of look-alike states is slow** if its parent can jump to each of them. A ring of 720
  takes 20 to 30 seconds.

The only hard limits are memory, and the stack for a condition that's nested more than 100,000 deep.

## What's proved, and what's tested

The proofs start from a chart that has been read, and stop at the statements of each `case`, before
those are printed as C. They cover every chart, every event and all answers of the guards, and rest on
the two checks below. They don't show that the tool finishes, how long it takes, or that it never
stops with an internal error.

**These rules are proved:**
- **Priority** (src/priority.stet). An active state takes its first enabled transition, and no other.
  It takes none if a state inside it has an enabled one, or if its own would exit a state that an
  earlier region's already exits. An event isn't lost while a transition is enabled for it. Where one
  transition stands in for another to save time, the targets and actions are just the same.
- **Exits and entries** (src/chart.stet, src/step.stet). A transition exits and enters just the
  states that the rules above name, once each, and never the chart itself. Exits run from the inside
  out, then the transitions' actions, and then entries from the outside in. Every target ends up
  active, and no state is entered while it's still active.
- **History** (src/resuming.stet). When a state is entered with no target inside it, `history` resumes
  the child that was active at its last exit, and `history deep` all that was active inside it. That
  holds whatever events came between, unless it was told to forget. If neither the target nor a
  history decides which child is entered, the initial one is. Nothing is remembered at the start, or
  inside a target after `afresh`.
- **Legal combinations** (src/step.stet). At the start and after every event, whatever is resumed,
  each active state's parent is active. An active parallel state has all its regions active, and any
  other active parent just one child.
- **The search** (src/flatten.stet). Every reachable combination is found, with what it remembers, and
  none is listed twice.
- **The event functions** (src/compile.stet, src/layout.stet). State 0 is the start. In any reachable
  combination, an event runs just the actions that the chart asks for, in its order, and leaves the
  state at the number of the combination that the chart goes to. It asks a guard at most once and
  before any action, and sets the state last. A state only goes without a `case` if it has nothing to
  do. All of that holds whatever tags the chart has.
- **Tags** (src/compile.stet). A tag's function has a `case` for a reachable combination's number just
  when some state that's active in that combination has the tag.
- **Refusals** (src/main.stet). No code or table is written for a chart that's refused.

**Two things are checked on every run,** before anything is written. A check that fails stops the tool.
- The states that were read have to form a tree.
- The merge has to have changed nothing. It's proved that if this check passes, combinations that
  share a number have the same tags, run the same actions and go to the same numbers, for any series
  of events and answers.

**The rest is only tested:**
- The chart is read as described, its targets are found, and its mistakes are noticed with their
  lines. That includes the two slips.
- A good chart passes both checks, and all the states that can be merged are.
- The table has no row for a combination that can't be reached, and the warnings are right.
- Combinations are found in a fixed order, which gives the state numbers.
- The regions that are called cheap above take under two seconds and 300 MB, for 40 that stay and 192
  that leave.
- What's remembered is worded rightly as clauses, and no two rows read the same.
- The table and the C are printed rightly: the names, the labels, the `switch`, the start function,
  the tags' functions, their cases' order and the state's type. The statements mean to a C compiler
  what the proofs take them to mean (src/running.stet).
- Guards are asked in the order in which they first appear, and the `if`s are never nested deeper
  than C99 allows.
- The exit codes are as described, and the file that `-o` names is replaced whole or not at all, and
  is never the chart.

On random charts, with history and without, the generated text is run from every row of its table,
for every event and all answers of the guards, and is compared with a separate interpreter of the
rules above. In case those two share a mistake, another test only checks that entries and exits pair
up and agree with the table. Random charts also get tags, whose functions are compared with that
interpreter in every row, while their actions are compared with those of the chart without its tags.
Scripts have a C compiler compare the generated jumps with its own reading of random conditions over
twelve guards, ask tags from guards and actions, and run charts of up to 200,000 states.

`stet prove --thorough` checks the proofs, and `stet test --thorough --scripts` runs the tests, which
include this page's first example.
