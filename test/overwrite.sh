#!/bin/sh
# However a chart gets to the built program, and whatever --out calls its file, the chart is kept.
# Any other output is written.
set -eu
echo 'chart c { state A { on e / p } }' > original

# Each of these runs the program on the file `chart`.
by_name() { "$PROGRAM" chart "$@"; }
by_link() { "$PROGRAM" link "$@"; }
by_redirect() { "$PROGRAM" - "$@" < chart; }
by_pipe() { cat chart | "$PROGRAM" - "$@"; }
by_pipe_with_a_name() { cat chart | "$PROGRAM" /dev/stdin "$@"; }

reset() {
  rm -f chart link hard_link new
  cp original chart
  ln -s chart link
  ln chart hard_link
  tr p q < original > same_size
}

failed=0
complain() { echo "$route -o $out $options: $1"; failed=1; }

for route in by_name by_link by_redirect by_pipe by_pipe_with_a_name; do
  for options in "" --table; do
    for out in chart ./chart "$PWD/chart" link hard_link; do
      reset
      code=0
      $route -o "$out" $options 2> errors || code=$?
      cmp -s original "$out" || complain "the chart was lost"
      [ "$code $(cat errors)" = "2 flatchart: --out is the chart" ] || complain "it wasn't refused"
    done

    reset
    $route $options > expected
    for out in new same_size; do
      $route -o "$out" $options && cmp -s expected "$out" || complain "it wasn't written"
    done

    out=/dev/stdout
    $route -o "$out" $options | cmp -s expected - || complain "it wasn't printed"
  done
done

exit $failed
