#!/bin/sh
# Plays the built program, $PROGRAM, in an empty folder.
set -e

# A pasted text is played to its end.
printf '%s\n' 'The red cat.' . 'eat the red cat' sleep | "$PROGRAM" > out
grep -qxF '      ░░░ ░░░ ░░░.' out
grep -qF 'the moth, who flutters off' out
grep -qxF 'It ate 3 words and grew 1 segment.' out

# A seed repeats a game.
printf '%s\n' story sniff 'down 2' sleep > moves
"$PROGRAM" --seed 7 < moves > first
"$PROGRAM" --seed 7 < moves > second
cmp first second

# A text as long as a thick novel, from a file and pasted.
yes 'The quick brown fox jumps over a lazy old dog.' | head -n 30000 > novel
printf '%s\n' 'eat quick fox' sleep sniff 'down 3' sleep page quit > moves
"$PROGRAM" novel --seed 1 < moves > from_file
grep -qF '== Day 3 == 299,998 of 300,000 words left' from_file
grep -qxF '      The ░░░░░ brown ░░░ jumps over a lazy old dog.' from_file
{ cat novel; echo .; cat moves; } | "$PROGRAM" --seed 1 | sed -n '/has hatched/,$p' > pasted
cmp from_file pasted

# One word of a million letters clogs the worm until it has fasted.
head -c 1000000 /dev/zero | tr '\0' z > word
{ cat word; printf '\nz\n.\neat '; cat word; printf '\nsleep\neat z\nsleep\neat z\nsleep\n'; } |
  "$PROGRAM" > out
grep -qF 'too clogged to face "z"' out
grep -qxF 'It ate 2 words and grew 3 segments.' out

# Or until it spits them out.
{ cat word; printf '\nz\n.\neat '; cat word; printf '\nspit z\neat z\nsleep\n'; } | "$PROGRAM" > out
grep -qxF 'Ptui! The worm spits out every "z".' out
grep -qxF 'It ate 2 words and grew 1 segment.' out

# A million Chinese characters, wrapped for a wider screen, fill every row.
yes '天地玄黄宇宙洪天地玄黄宇宙洪天地玄黄宇宙洪天地玄黄宇宙洪天地玄黄宇宙洪' | head -n 30000 > chinese
printf '%s\n' 'down 3' 'eat 洪' | "$PROGRAM" chinese --seed 1 > out
grep -qF '1,050,000 of 1,050,000 words left' out
grep -qxF '      (34,981 lines below)' out
grep -qxF '      ░░天地玄黄宇宙洪天地玄黄宇宙洪天地玄黄宇宙洪天地玄黄宇宙洪天' out

# A novel in which every word has a ligature, a ‘ or a mark is eaten by its plain letters.
yes 'ĳs It‘s H̱olon' | head -n 100000 > marked
printf '%s\n' "eat ijs it's ẖolon" | "$PROGRAM" marked --seed 1 > out
grep -qxF '      ░░░ ░░░░ ░░░░░' out
