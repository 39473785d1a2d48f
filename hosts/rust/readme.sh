#!/bin/sh
# Runs README.md's examples as it says to, and compares what they print with what it shows.
# test/hosts.sh calls this from the project's top, once the crates are built.
set -eu
readme=$PWD/README.md

# Prints README.md's Nth block of this language.
block() {
  awk -v fence="\`\`\`$1" -v wanted="$2" '
    $0 == "```" { inside = 0 }
    inside
    $0 == fence && ++seen == wanted { inside = 1 }' "$readme"
}

# Compares what the program prints with standard input.
expect_printed() {
  cargo run --offline --quiet > printed.txt < /dev/null
  diff - printed.txt
}

rm -rf tmp/readme_gateway
cargo new --quiet --vcs none tmp/readme_gateway
cd tmp/readme_gateway
block toml 1 >> Cargo.toml

block rust 1 > src/main.rs
block text 1 | expect_printed

# The requests go just above the Ok(()).
{ block rust 1 | sed '/^    Ok(())$/,$d'; block rust 2; echo 'Ok(()) }'; } > src/main.rs
{ block text 1; block text 2; } | expect_printed

# The sharing replaces Scheduler::new, and slaves 0 and 1 change places.
block rust 3 > sharing.txt
block rust 1 | sed -e '/Scheduler::new/r sharing.txt' -e '/Scheduler::new/d' > src/main.rs
block text 1 | sed -e 's/slave 0/slave 1/; t' -e 's/slave 1/slave 0/' | expect_printed
