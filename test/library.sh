#!/bin/sh
# Adds the library to a new project, as its users do, and runs the README's sample there.
set -eu
project=$(cd "$(dirname "$0")/.." && pwd)
work=$(mktemp -d)
trap 'rm -rf "$work"' EXIT

cd "$work"
stet new user tool empty
cd user
stet add "$project" maker/warning_coverage
cp "$project/examples/press.json" src/

sed -n '/^```stet$/,/^```$/p' "$project/README.md" | grep -v '^```' > src/main.stet
cat >> src/main.stet <<'END'

const press: Str = embed "press.json"

fn main() { Console.print(failing_procedures(press).join("\n")) }
END

stet run src/main.stet > printed
printf 'change-fuse on P400\nchange-filter on P200\nchange-filter on P400\n' | diff - printed
