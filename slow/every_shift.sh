#!/bin/sh
# Has the player who never guesses work all 100,000 shifts that a new game can start with. Run it
# from the project's top. The test is added to a copy, since `stet test` would run it from here.
set -e

work=$(mktemp -d)
trap 'rm -rf "$work"' EXIT
cp -R package.stet README.md src "$work"
cd "$work"
cat >> src/players/no_guess_player.tests <<'END'

test "every new shift" {
  set_time_limit(1h)
  thousand = each(0..100)
  for number in 1000 * thousand..1000 * (thousand + 1) { check_earns_every_star(u32(number)) }
}
END
stet test src/players/no_guess_player.tests --optimized --only "every new shift"
