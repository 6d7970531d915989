#!/bin/sh
# Plays the built program, $PROGRAM, through a whole lease.
set -eu

expect_text() {
  grep -qF -- "$1" out || { echo "expected '$1', but the output ends: $(tail -20 out)"; exit 1; }
}

# That year's March has just this news, between its heading and its map.
expect_in_march() {
  news=$(sed -n "/^== March, year $1 of/,\$p" out | sed '1,2d; /^  *A  *B /,$d')
  [ "$news" = "$2" ] || { echo "expected '$2' in year $1, but March says: $news"; exit 1; }
}

for _ in 1 2 3 4 5 6 7 8 9 10 11 12; do
  cat <<MOVES
graft 1.3 russet
graft 2.3 1.2 cox
graft 3.3 2.2 1.1 grieve
graft 4.3 3.2 4.2 2.1 ashmead
graft 3.1 4.1 pendu
next
thin all
next
thin all
next
pick all
next
pick all
next
MOVES
done | "$PROGRAM" --seed 2 > out
expect_text 'BLACK FROST'
expect_in_march 7 "Year 6 gave 1,491 kg of eating apples. That's 1 good year running."
expect_in_march 8 'Year 7 gave 1,180 kg of eating apples. A good year takes 1,300 kg.'
expect_in_march 12 "Year 11 gave 1,631 kg of eating apples. That's 4 good years running.

THE ORCHARD IS RESTORED! Now see what it can earn."
expect_text 'You restored the orchard in year 11, and leave with £16,197.14.'

# A grower who buys all that there is, every year.
for _ in 1 2 3 4 5 6 7 8 9 10 11 12; do
  printf 'candles all\nhedge all\nnext\nhire 3\nthin all\nnext october\npick all\nnext\n'
done | "$PROGRAM" --seed 8 > out
expect_text 'The candles saved'
expect_text 'The hedges saved'
expect_text 'The lease is over'

# A summer's work in hundreds of small steps, all undone, leaves each year as it would have been.
each_limb() {
  for tree in A B C D E; do
    for limb in 1.1 1.2 1.3 2.1 2.2 2.3 3.1 3.2 3.3 4.1 4.2 4.3; do echo "$1 $tree$limb $2"; done
  done
}

undone_summer() {
  for _ in june august; do
    printf 'hire\nhire\nhire\n'
    for keep in 450 400 350 300 250 200 150 100 50; do each_limb thin "to $keep"; done
    echo next
  done
  each_limb pick ''
  yes undo | head -500
}

lease_with() {
  for _ in 1 2 3 4 5 6 7 8 9 10 11 12; do
    echo next
    "$1"
    printf 'thin all\nnext october\npick all\nnext\n'
  done | "$PROGRAM" --seed 2 > out
  sed -n '/== The lease is over/,$p' out
}

lease_with true > plain
lease_with undone_summer > undone
expect_text 'Undone.'
expect_text 'You leave with'
diff plain undone

# A tree or a row is paid for once, however often it's named.
{
  printf 'candles '; yes c4 | head -20000 | tr '\n' ' '
  printf '\nhedge '; yes 1 | head -20000 | tr '\n' ' '
} | "$PROGRAM" > out
expect_text '£20.00, 25 hours left'

# Bytes that aren't text, and a very long line, don't end the game.
{ printf '\377\033[A\npick '; yes b2 | head -20000 | tr '\n' ' '; printf '\nquit\n'; } | "$PROGRAM" > out
expect_text "There's no command"
expect_text 'You shut the orchard gate'
