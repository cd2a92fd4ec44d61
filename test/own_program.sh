#!/bin/sh
# However the program gets to the tool, and whatever name -o gives its file, the program survives.
# So does another program. Any other file is replaced.
set -eu
original=$(dirname "$0")/../examples/first.yard
failures=0

# Runs the tool on mine.yard, which it's given in the way that $1 says.
give() {
  way=$1
  shift
  case $way in
    name) "$PROGRAM" mine.yard "$@" ;;
    link) "$PROGRAM" soft.yard "$@" ;;
    redirect) "$PROGRAM" "$@" < mine.yard ;;
    pipe) cat mine.yard | "$PROGRAM" "$@" ;;
    named_pipe) cat mine.yard | "$PROGRAM" /dev/stdin "$@" ;;
  esac
}

complain() {
  echo "by $way, with -o $out $mode: $1"
  failures=$((failures + 1))
}

for way in name link redirect pipe named_pipe; do
  for mode in '' --timetable; do
    for out in mine.yard "$PWD/mine.yard" soft.yard hard.yard; do
      rm -f mine.yard soft.yard hard.yard
      cat "$original" > mine.yard
      ln -s mine.yard soft.yard
      ln mine.yard hard.yard
      code=0
      give $way -o "$out" $mode 2> err || code=$?
      if [ $code != 2 ] || ! cmp -s "$original" "$out"; then complain "the program wasn't kept"; fi
    done

    cat "$original" > mine.yard
    give $way $mode > expected

    # With Ina renamed Una, it's a program, but not the one that's being drawn.
    out=other.yard
    tr I U < mine.yard > $out
    code=0
    give $way -o $out $mode 2> err || code=$?
    if [ $code != 2 ] || ! tr I U < mine.yard | cmp -s - $out; then complain "it wasn't kept"; fi

    # This differs from the program only in its first word, which is enough to have it replaced.
    sed 's/The yard is/The ward is/' mine.yard > not_a_program
    rm -f new
    for out in not_a_program new; do
      give $way -o $out $mode && cmp -s expected $out || complain "the output wasn't saved"
    done

    out=/dev/stdout
    give $way -o $out $mode | cmp -s expected - || complain "the output wasn't printed"
  done
done

test $failures = 0
