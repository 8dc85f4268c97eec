#!/bin/sh
# Builds callers that ask for too few exchanges. Each has to be refused before its sync begins.
set -eu

mkdir -p tmp
caller=tmp/low_limit.stet
trap 'rm -f "$caller"' EXIT

# Takes the limit as an expression of `typed`, the number that's typed, and what the run has to say.
expect() {
  cat > "$caller" <<END
import tinysync
import ../bench/samples

fn main() {
  typed = Env.args()[0].to_int() else panic("not a number")
  corrected = samples.numbered_lines(1000)
  stale = samples.respelled(corrected, 50, "agviq")
  Console.print("typed {typed}")
  outcome = tinysync.sync(corrected, stale, tinysync.Options { max_exchanges: $1 })
  Console.print("took {outcome.traffic.exchanges} exchanges")
}
END
  said=$(stet run "$caller" -- "$2" 2>&1) || true
  case $said in
    *"$3"*) ;;
    *) printf '%s, with %s typed, should say "%s":\n%s\n' "$1" "$2" "$3" "$said"; exit 1 ;;
  esac
}

expect 'tinysync.ExchangeLimit.of(typed)' 2 'error: type-mismatch'
expect '2' 2 'error: literal-range'
expect 'typed' 2 'not a valid ExchangeLimit'
expect 'tinysync.ExchangeLimit.of(typed) else panic("too low")' 6 'took 5 exchanges'
expect 'typed' 6 'took 5 exchanges'
