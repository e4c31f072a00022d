#!/bin/sh
# Plays the built program, $PROGRAM, in an empty folder.
set -eu

expect_text() {
  grep -qF -- "$2" "$1" || { echo "expected '$2' in $1, which ends: $(tail "$1")"; exit 1; }
}

# A loss stops a run of years, so this starts one again and again, until the game is over.
to_the_end() {
  for _ in $(seq 100); do printf 'next 100 %s\n%s\n' "$1" "$1"; done
}

# A whole century, twice over, comes out the same.
{ echo 'burn U7-V12 every 8'; to_the_end fight; } > moves
"$PROGRAM" --seed 7 < moves > first
"$PROGRAM" --seed 7 < moves > second
cmp first second
expect_text first 'year 100 of 100'
expect_text first 'The century is over.'

# The busiest century: a yearly order to thin and to burn each patch.
for column in A B C D E F G H I J K L M N O P Q R S T U V W X; do
  for row in $(seq 14); do printf 'burn %s every 1\nthin %s every 1\n' "$column$row" "$column$row"; done
done > moves
{ to_the_end fight; echo log; echo map fires; } >> moves
"$PROGRAM" --seed 7 < moves > out
expect_text out 'The century is over.'

# The same orders, with crews hired and let go again in every spring.
grep every moves > orders
{ cat orders; for _ in $(seq 200); do printf 'crews 3\ncrews 2\ncrews 1\ncrews 3\nnext 1 fight\nfight\n'; done; } > moves
"$PROGRAM" --seed 7 < moves > out
expect_text out 'The century is over.'

# The same orders, each given again with another interval in every spring.
{
  cat orders
  for year in $(seq 200); do sed "s/every 1/every $((year % 3 + 1))/" orders; printf 'next 1 fight\nfight\n'; done
} > moves
"$PROGRAM" --seed 7 < moves > out
expect_text out ' every 3: next in '
expect_text out 'The century is over.'

# A long plan, with a rule about each patch in each wind. It fights every strike, so it never asks.
for column in A B C D E F G H I J K L M N O P Q R S T U V W X; do
  for row in $(seq 14); do
    for wind in gale strong breeze calm; do echo "plan fight $column$row $wind"; done
  done
done > moves
{ echo plan; yes 'next 100' | head -n 100; } >> moves
"$PROGRAM" --seed 7 < moves > out
expect_text out 'Rule 1344: fight if any of it is in X14'
expect_text out 'The century is over.'
[ "$(grep -c 'Fight or watch?' out)" = 0 ]

# A line of 10 MB, and one that isn't text, are just lines that it doesn't follow.
{ head -c 10000000 /dev/zero | tr '\0' x; printf '\n\377\376\nquit\n'; } | "$PROGRAM" > out
[ "$(grep -c "I don't follow that" out)" = 2 ]

# The prompt comes out before the game waits, even through a pipe.
mkfifo keys
"$PROGRAM" < keys > out &
exec 3> keys
for _ in $(seq 100); do grep -q '^> ' out && break; sleep 0.1; done
expect_text out 'Thin, burn, crews or next?'
exec 3>&-
wait $!
