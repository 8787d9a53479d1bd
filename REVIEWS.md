# Reviews

## 2027-01-07, at a1c71b1

I found no wrong output and no lost data. I found two kinds of chart that take minutes, though the
same code can be had in under a second.

### Bugs

**1. Regions that each leave for the same state on a guard take minutes.** This is a battery pack
with a region to watch each of its 192 cells:

    awk 'BEGIN {
      print "chart pack { parallel Run {"
      for (n = 0; n < 192; n++) {
        printf "state Cell%d { on sample [high%d] -> Fault / log_high%d; ", n, n, n
        printf "on sample [low%d] -> Fault / log_low%d }\n", n, n
      }
      print "}; state Fault { entry cut_off } }"
    }' | tmp/main - -o /tmp/pack.c

- **Right:** a second or so. The chart has two combinations. The earliest enabled region wins, so
  there's no mix of actions to write out. With the same 384 transitions in one plain state, it takes
  0.07 s and 13 MB, and gives the same code below the table.
- **Seen:** 375 s and 2.2 GB, for 73 KB of C. 64 cells take 5 s, 96 take 27 s and 128 take 60 s.

**2. Regions that can each hold back their parent's transition take minutes, or gigabytes.** Each
port of this rack ignores `power` while it's busy:

    awk 'BEGIN {
      print "chart rack { parallel On { on power -> Off"
      for (n = 0; n < 14; n++) {
        printf "state Port%d { on power [busy%d]; state Down { on plug%d -> Up }; ", n, n, n
        printf "state Up { entry link%d; on pull%d -> Down } }\n", n, n
      }
      print "}; state Off { entry shut_down } }"
    }' | tmp/main - -o /tmp/rack.c

- **Right:** about 0.4 s. That's what it takes with `on power [not (busy0 or busy1 or ...)] -> Off`
  in place of the ports' own transitions on `power`, and the output is byte for byte the same.
- **Seen:** 67 s. 12 ports take 4 s and 13 take 15 s, so each further one makes it four times as long.
- With ports that have no states inside, as in `state Port0 { on power [busy0] }`, each one doubles
  the memory. 20 take 1 GB, and 23 take 42 s and 8.5 GB, for two combinations and 2 KB of C. The
  same guards in one plain state give the same code at once, in 13 MB.

README.md warns that regions which guard one event multiply its code. In both bugs the code doesn't
multiply, so a reader wouldn't expect the wait.

### For the owner to decide

The documents allow each of these, or name it as a gap. I saw each one, and it could hurt a user.
- **A stray comma can remove `history`, with no warning.** If `tag busy,` ends a line and `history`
  is the next, the state gets a tag named `history` and stops resuming. The C still builds. After
  `entry` or `exit`, the same slip at least leaves an action that the linker misses.
- **A main loop that waits on a tag can hang.** The state variable isn't `volatile`. With the event
  sent from a signal handler, `while (k_is_busy()) {}` never ended under `cc -O2`. README.md does say
  to queue events that come from an interrupt, but the ticket's main loop invites this.
- **A second `start()` gives its actions stale tags.** They get the answers from before the restart,
  and not those from after it, as README.md says of the first. It does say to call `start()` once.
- **`-o` replaces a chart that was changed in a pipe.** `sed s/kettle/k2/ k.chart | flatchart - -o
  k.chart` exits with 0, and the chart is gone.
- **Memories that can't be resumed still cost rows.** Take a menu of eight modes, each only entered
  `afresh`, and each with a four-step run that can be paused and resumed. That 2 KB chart takes 11 s
  and 1.2 GB, and writes a 190 MB file, since the table lists what every mode remembers.

### What I tried

- 8,000 random charts with regions, both kinds of history, `afresh`, tags, guards and short target
  paths, against a model that I wrote from README.md. Each output was built as strict C99, and run
  from every row for every event and all answers. Actions, destinations, tags (also when asked from
  actions), the table's rows, the warnings' lines and which rows merge all agreed. One chart was
  skipped as too large for my model.
- Odd text: keywords as names, names that start with an operator, a `tag` that's cut short or split
  over lines, lone CRs, NUL, UTF-16, an empty file, two charts in one file, a chart inside a chart,
  and the tool's own output.
- Files: a full or closed output, a dangling link, a folder, a missing folder, a name that isn't
  UTF-8, and other spellings of the chart's path as `-o`.
- Size: 256, 257, 65,536 and 65,537 states, 100,000 tags, one tag in a ring of 200,000 states, 3,000
  events, history over 5,000 children, 500,000 guards, and conditions nested 100,000 deep. All were
  quick. 500 guarded transitions on the chart, over 500 states that guard the same event, took 40 s,
  but did give 32 MB of code.

## 2027-01-07, second review, at 2f8a7ef

I found no wrong output and no lost data. I found three more kinds of chart that cost far more than
their code does. The first is close to bug 2 above, and the other two have no regions. The program
hasn't changed since the review above, so its two bugs are still open.

### Bugs

**3. Regions that each run the same action on a guard take gigabytes.** Each zone of this alarm
counts itself if it's open. No region holds back a parent's transition, as they do in bug 2.

    awk 'BEGIN {
      print "chart alarm { parallel Armed {"
      for (n = 0; n < 23; n++) printf "state Zone%d { on poll [open%d] / count }\n", n, n
      print "} }"
    }' | tmp/main - -o /tmp/alarm.c

- **Right:** a moment, and a few MB. The chart has one combination, and `poll` has just 24 outcomes,
  which call `count` from 0 to 23 times. README.md's warning is of code that multiplies, and this
  doesn't: 16 zones give 15 KB, and 23 give 30 KB.
- **Seen:** 30 s and 8.2 GB, for a 1 KB chart. 20 zones take 1 GB and 22 take 4 GB. At that rate a
  panel of 32 would need 4 TB, so I didn't run it.

**4. Guarded transitions take minutes if they aren't in the order in which their guards first
appear.** This line checks 384 interlocks before it starts, and watches them while it runs:

    awk 'BEGIN {
      printf "chart line { state Idle { on go [ok0"
      for (n = 1; n < 384; n++) printf " and ok%d", n
      print "] -> Run }; state Run {"
      for (n = 383; n >= 0; n--) printf "on tick [not ok%d] -> Fault\n", n
      for (n = 0; n < 50; n++)
        printf "state Step%d { entry job%d; on tick [done] -> Step%d }\n", n, n, (n + 1) % 50
      print "}; state Fault { entry stop } }"
    }' | tmp/main - -o /tmp/line.c

- **Right:** 2 s. That's what it takes with the 384 `-> Fault` lines in rising order, and the output
  is byte for byte the same. So this isn't the order that README.md warns of, which grows the code.
- **Seen:** 114 s, for 392 KB of C. With those lines shuffled it takes 89 s. 200 interlocks take 15 s.

**5. A long ring of look-alike states takes minutes, if its parent can jump to any of them.** This
wheel steps by quarter degrees, and can be set from a sensor:

    awk 'BEGIN {
      print "chart wheel { state Run {"
      for (n = 0; n < 1440; n++) printf "on sync [at%d] -> Pos%d\n", n, n
      for (n = 0; n < 1440; n++)
        printf "state Pos%d { on step -> Pos%d / %s }\n", n, (n + 1) % 1440, n < 1439 ? "pulse" : "home"
      print "} }"
    }' | tmp/main - -o /tmp/wheel.c

- **Right:** about 2 s. That's what it takes if each position has its own `pulseN`, and the output is
  the same but for those names.
- **Seen:** 167 s. 400 positions take 5 s, and 1,024 take 72 s. Few users would meet this one, since
  the output is 160 MB either way.

### For the owner to decide

The documents allow each of these. I saw each one, none gets a warning, and it could hurt a user.
- **A blinking lamp can hide a fault.** The first region has `on tick [due] -> Lit`, and a later one
  has `on tick [overheated] -> Fault`. Whenever `due` is true, the fault is dropped and its guard
  isn't even asked, since the earlier region wins the clash.
- **A state without braces gives its items to its parent.** If `state Heating` has `entry heat_on`
  indented on the next line, and no `{`, that's the chart's own entry action. `start()` then turns
  the heater on while the chart is in `Idle`, and no event turns it off.
- **The chart's own `exit heater_off` is declared, and never runs.** Other dead parts get a warning.
- **A misspelled tag is a new tag.** With `tag busy` in one state and `tag bussy` in the next,
  `is_busy()` is false in the second, and the C builds.
- **A target beside a state beats that state's own child.** In `Pump`, `on reset -> Idle` leaves
  `Pump` for a sibling named `Idle`, even if `Pump` has an `Idle` inside it.
- **An event that's sent from an action corrupts the run.** The exit action ran twice, and a state was
  entered and then lost without an exit. README.md does say to queue such events.

### What I tried

- 7,100 random charts against a new model that I wrote from README.md: trees up to eight deep with
  history inside history, and rings of up to 300 nearly equal states. The largest had 1,056 rows. I
  interpreted the output from every row, for every event and all answers. The actions, destinations,
  tags, each row's exact text and which rows merge all agreed.
- About 2,600 of those had no tags, and gave the same bytes as the program from before tags (9ccb831).
  Three large charts without tags were no slower than with that program.
- 20,000 damaged charts, with tokens dropped, swapped or added, and bytes that aren't UTF-8. Each was
  accepted, or refused with a line, exit code 1 and no output. The given cases all pass, and
  README.md's `stet release` command works.
- Files: named pipes and `<(...)`, links and modes, a 255-byte name, a limit on file size, a full or
  closed standard error, two runs with one `-o`, and a kill at 31 moments. No output was left in part.
- Size: 1,000 regions in step, with and without deep history, 200 nested deep histories, a 3,600-step
  timer beside six regions, and 5,000 states with an event each. None took over 3 s.
