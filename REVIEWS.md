# Reviews

## 2027-01-07, at a1c71b1

I found no wrong output and no lost data. I found two kinds of chart that take minutes, though the
same code can be had in under a second.

### Bugs

**1. Regions that each leave for the same state on a guard take minutes.** This is a battery pack
with a region to watch each of its 192 cells:

    awk 'BEGIN {
      print "chart pack { parallel Run {"
      for (n = 0; n < 192; n++) {
        printf "state Cell%d { on sample [high%d] -> Fault / log_high%d; ", n, n, n
        printf "on sample [low%d] -> Fault / log_low%d }\n", n, n
      }
      print "}; state Fault { entry cut_off } }"
    }' | tmp/main - -o /tmp/pack.c

- **Right:** a second or so. The chart has two combinations. The earliest enabled region wins, so
  there's no mix of actions to write out. With the same 384 transitions in one plain state, it takes
  0.07 s and 13 MB, and gives the same code below the table.
- **Seen:** 375 s and 2.2 GB, for 73 KB of C. 64 cells take 5 s, 96 take 27 s and 128 take 60 s.

**2. Regions that can each hold back their parent's transition take minutes, or gigabytes.** Each
port of this rack ignores `power` while it's busy:

    awk 'BEGIN {
      print "chart rack { parallel On { on power -> Off"
      for (n = 0; n < 14; n++) {
        printf "state Port%d { on power [busy%d]; state Down { on plug%d -> Up }; ", n, n, n
        printf "state Up { entry link%d; on pull%d -> Down } }\n", n, n
      }
      print "}; state Off { entry shut_down } }"
    }' | tmp/main - -o /tmp/rack.c

- **Right:** about 0.4 s. That's what it takes with `on power [not (busy0 or busy1 or ...)] -> Off`
  in place of the ports' own transitions on `power`, and the output is byte for byte the same.
- **Seen:** 67 s. 12 ports take 4 s and 13 take 15 s, so each further one makes it four times as long.
- With ports that have no states inside, as in `state Port0 { on power [busy0] }`, each one doubles
  the memory. 20 take 1 GB, and 23 take 42 s and 8.5 GB, for two combinations and 2 KB of C. The
  same guards in one plain state give the same code at once, in 13 MB.

README.md warns that regions which guard one event multiply its code. In both bugs the code doesn't
multiply, so a reader wouldn't expect the wait.

### For the owner to decide

The documents allow each of these, or name it as a gap. I saw each one, and it could hurt a user.
- **A stray comma can remove `history`, with no warning.** If `tag busy,` ends a line and `history`
  is the next, the state gets a tag named `history` and stops resuming. The C still builds. After
  `entry` or `exit`, the same slip at least leaves an action that the linker misses.
- **A main loop that waits on a tag can hang.** The state variable isn't `volatile`. With the event
  sent from a signal handler, `while (k_is_busy()) {}` never ended under `cc -O2`. README.md does say
  to queue events that come from an interrupt, but the ticket's main loop invites this.
- **A second `start()` gives its actions stale tags.** They get the answers from before the restart,
  and not those from after it, as README.md says of the first. It does say to call `start()` once.
- **`-o` replaces a chart that was changed in a pipe.** `sed s/kettle/k2/ k.chart | flatchart - -o
  k.chart` exits with 0, and the chart is gone.
- **Memories that can't be resumed still cost rows.** Take a menu of eight modes, each only entered
  `afresh`, and each with a four-step run that can be paused and resumed. That 2 KB chart takes 11 s
  and 1.2 GB, and writes a 190 MB file, since the table lists what every mode remembers.

### What I tried

- 8,000 random charts with regions, both kinds of history, `afresh`, tags, guards and short target
  paths, against a model that I wrote from README.md. Each output was built as strict C99, and run
  from every row for every event and all answers. Actions, destinations, tags (also when asked from
  actions), the table's rows, the warnings' lines and which rows merge all agreed. One chart was
  skipped as too large for my model.
- Odd text: keywords as names, names that start with an operator, a `tag` that's cut short or split
  over lines, lone CRs, NUL, UTF-16, an empty file, two charts in one file, a chart inside a chart,
  and the tool's own output.
- Files: a full or closed output, a dangling link, a folder, a missing folder, a name that isn't
  UTF-8, and other spellings of the chart's path as `-o`.
- Size: 256, 257, 65,536 and 65,537 states, 100,000 tags, one tag in a ring of 200,000 states, 3,000
  events, history over 5,000 children, 500,000 guards, and conditions nested 100,000 deep. All were
  quick. 500 guarded transitions on the chart, over 500 states that guard the same event, took 40 s,
  but did give 32 MB of code.
