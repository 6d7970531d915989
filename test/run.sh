#!/bin/sh
# Plays the built program, $PROGRAM, through a whole lease.
set -eu

expect_text() {
  grep -qF -- "$1" out || { echo "expected '$1', but the output ends: $(tail -20 out)"; exit 1; }
}

for _ in 1 2 3 4 5 6 7 8 9 10 11 12; do
  cat <<MOVES
graft 1.3 russet
graft 2.3 1.2 cox
graft 3.3 2.2 1.1 grieve
graft 4.3 3.2 4.2 2.1 ashmead
graft 3.1 4.1 pendu
next
thin all
next
thin all
next
pick all
next
pick all
next
MOVES
done | "$PROGRAM" --seed 2 > out
expect_text 'BLACK FROST'
expect_text 'THE ORCHARD IS RESTORED!'
expect_text 'You restored the orchard in year'

# A grower who buys all that there is, every year.
for _ in 1 2 3 4 5 6 7 8 9 10 11 12; do
  printf 'candles all\nhedge all\nnext\nhire 3\nthin all\nnext october\npick all\nnext\n'
done | "$PROGRAM" --seed 8 > out
expect_text 'The candles saved'
expect_text 'The hedges saved'
expect_text 'The lease is over'

# A tree or a row is paid for once, however often it's named.
{
  printf 'candles '; yes c4 | head -20000 | tr '\n' ' '
  printf '\nhedge '; yes 1 | head -20000 | tr '\n' ' '
} | "$PROGRAM" > out
expect_text '£20.00, 25 hours left'

# Bytes that aren't text, and a very long line, don't end the game.
{ printf '\377\033[A\npick '; yes b2 | head -20000 | tr '\n' ' '; printf '\nquit\n'; } | "$PROGRAM" > out
expect_text "There's no command"
expect_text 'You shut the orchard gate'
