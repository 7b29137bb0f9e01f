#!/bin/sh
# A need that can't be declared stops its program, which a test inside Stet can't watch.
set -eu
mkdir -p tmp

stops() {
  cat > tmp/undeclarable.stet <<END
import lookupmath { Need, unsigned }

fn main() {
  bits = 32 + Env.args().size
  need = Need { operation: $1, calls: 1 }
  Console.print("declared {need.operation}")
}
END
  if printed=$(stet run tmp/undeclarable.stet 2>&1); then
    echo "$1 wasn't stopped: $printed"
    exit 1
  fi

  echo "$printed" | grep -q "$2" || { echo "$1 failed in another way: $printed"; exit 1; }
}

stops ':multiply(unsigned(bits), unsigned(bits))' 'not a valid Need'
stops ':square(unsigned(bits))' 'not a valid Need'
stops ':square(unsigned(bits + 1))' 'not a valid Bits'
stops ':square(bits + 1)' 'not a valid Width'
rm tmp/undeclarable.stet
