# Reviews

## 2027-01-08, at e5ecb04

### Bugs

**1. A quota or a reservation that's written after the group's name is dropped, with no warning.**

    positions: 4
    candidates: Ann, Bo, Cleo, Dev, Eli
    quota 1 in top 2 for women, 2 in top 4: Cleo, Eli
    9: Ann
    7: Bo
    5: Cleo
    3: Dev
    1: Eli

The right answer is to refuse line 3, with exit code 2. NOTES.md says that a name can't hold a
comma, and that a file with a mistake is refused (rule 7). Written as `quota 1 in top 2, 2 in top 4
for women`, the line puts Eli at 4.

The program exits with 0, for "every quota is met", and has one woman in the top 4:

    1  Ann
    2  Cleo  held for women, 2 in top 4
    3  Bo
    4  Dev

The worksheet says `Quota 1 in top 2 for women, 2 in top 4: Cleo, Eli`, so both quotas seem to be in
force. These lines give the same four names, also with exit code 0:

    quota 1 in top 2 for women, 2 in top 4 for women: Cleo, Eli
    reserved 2 for women, 4 for women: Cleo, Eli

The sentence in NOTES.md may have been meant for candidates' names only, and an owner may want a
group such as `youth, under 30`. These three lines still shouldn't give that list without a warning.

**2. A `fixed` line that can be honored is refused in place of the one that can't.** This is minor:
the file is rightly refused, and it takes a fixed member of two groups.

    positions: 4
    candidates: Ann, Cleo, Dev, Eli
    quota 2 in top 4 for youth: Dev, Eli
    quota 2 in top 4 for women: Cleo, Dev
    quota 1 in top 1 for women: Cleo, Dev
    fixed 4: Ann
    fixed 1: Eli
    fixed 3: Dev
    1: Ann, Cleo, Dev, Eli

The right answer is to refuse line 7, which gives position 1 to someone who isn't a woman. The
ticket says to refuse the line that can't be honored, by its number. Without line 7, the file is
counted, with Ann at 4. Without line 6, it's still refused.

The program blames line 6, which has no bearing on the top 1. That follows the rule in NOTES.md
("the last such `fixed` line"), so the rule is wrong here too.

    phragmen: line 6: with the names that are fixed, the quotas up to line 5 ask too much of the top 1, which has 0 open positions

**3. A group's name can be invisible.** This is minor too. In the first file, make line 3
`quota 1 in top 2 for X: Cleo, Eli`, where X is U+200B alone. NOTES.md says that a name can't be
invisible, so the line should be refused, as it is with no name at all. The program exits with 0, and
notes `held for` and nothing that can be seen. `reserved` does the same.

### Known gaps, for the owner to decide

README.md or NOTES.md names each of these, and each could hurt a user. All were tried.

- `candidates: Al King, Jr., Bo`, with the same tiebreak, `7: Al King, Jr.` and `3: Bo`, fills a list
  of two with `Al King` and `Jr.`, and exits with 0. So does `'Lee, Ann'` in single quotes.
- Ann with a Latin A and Ann with a Cyrillic one are both listed, even if one of them is fixed.
- A file that's cut short can change the winner, with exit code 0. With `4: Ann`, `3: Bo` and
  `2: Cy, Bo`, losing the last name makes Ann win in place of Bo, despite `voters: 9`. Without a
  `voters:` line, so does losing the last line.
- A quota can empty a reserved position that would have met it. With `reserved 2 for y: Dev` and
  `quota 1 in top 2 for y: Dev`, position 1 is held for Dev, who has the fewest votes, and 2 is vacant.
  Add `fixed 1: Ann`, and that line is refused, though Ann and then Dev would honor all three.
- A `fixed` line is refused if the quotas could only be met by one person who's in two groups.
- A reserved position stays vacant if its only member won an earlier position, or is fixed elsewhere.
- One withdrawal can get the whole file refused. With `quota 2 in top 3 for w: Bo, Cleo, Dev` and
  `fixed 4: Dev`, withdrawing Cleo refuses the `fixed` line, and the message doesn't mention Cleo.
- A fixed name that nobody approved gets the file refused, so a leader who was left off the ballot
  paper can't be fixed at 1.

### What else was tried, with no bug found

- 40,000 random elections against a separate model in exact fractions, with up to 11 candidates, and
  with fixed names, overlapping quotas, reservations, withdrawals and ties. About half were rightly
  refused. Every list, note and exit code agreed.
- Malformed and repeated `fixed` lines, numbers up to 2^63 - 1, a file from Windows, names that look
  like headings or comments, and a worksheet with vacant positions before a fixed one.
- An empty file, a folder, a link, a pipe, a closed output, the same file twice, and the program's own
  output as its input.
- With the worksheet, 100 positions and 100,000 ballots took 1 s with 10 names on each, and 4 s with
  50. A list of 400 from 5,000 ballots took 4 s, and one of 600 from five slates took 1 s.

## 2027-01-08, at e72a47e

A second look at the same code, where the review above didn't go. Its three bugs are still open.
Both of the new ones are minor.

### Bugs

**4. A `fixed` line is refused with another line's reason.** Unlike bug 2, it takes only one group,
and the line that's named really can't be honored.

    positions: 4
    candidates: Ann, Bo, Cleo, Dev, Eli, Fay
    quota 1 in top 1, 3 in top 3 for women: Ann, Cleo, Fay
    fixed 3: Dev
    fixed 1: Bo
    1: Ann, Bo, Cleo, Dev, Eli, Fay

The ticket says to refuse the line by its number, and say why. Line 4 is wrong because it leaves too
little of the top 3, and the program says so if line 5 is taken out. With both lines, it sends the
clerk to line 4 for the top 1, which a name at position 3 can't affect:

    phragmen: line 4: with the names that are fixed, the quotas up to line 3 ask too much of the top 1, which has 0 open positions

In about 1 in 100 of the random files that were refused, the top in the message ended before the
position on the refused line.

**5. A candidate's name can be invisible, or differ from another by a blank alone.** Here X is U+2800,
the blank braille cell, which people paste to get an empty name past a form.

    positions: 2
    candidates: Ann, Bo, X
    5: X
    4: Ann
    3: Bo

NOTES.md says that a name can't be invisible, so line 2 should be refused, as it is if X is U+200B.
The program exits with 0, and position 1 shows no name. With `Ann` and then U+2800 for X, line 2 should
be refused for naming Ann twice. The program lists Ann at both 1 and 2, and exits with 0.

**More on bug 1.** It needs no comma. In that file, `quota 1 in top 2 for women and 2 in top 4` gives
the same four names with exit code 0, and so does `quota 1 in top 2 for women; 2 in top 4 for women`.

### More gaps, for the owner to decide

Each of these follows the rules as they're written, and each could hurt a user. The first four use
`positions: 3`, the candidates Al, Bo, Cy, Di and Eve, and 9, 8, 7, 3 and 2 votes for them.

- A quota that's already certain to be met can cost someone their place. `reserved 3 for women: Di,
  Eve` gives Al, Bo, Di. Add `quota 1 in top 3 for women: Di, Eve`, and it's Al, Di, Eve, with exit
  code 0.
- Rules that are easy to meet can be refused. With `reserved 1 for women`, and `quota 1 in top 2` for
  both women and men, the last quota "asks too much", though Di and then Al would honor all three.
- A quota that can't be met still keeps out a fixed name. With `quota 2 in top 2 for women: Di, Eve`
  and Eve withdrawn, `fixed 1: Al` is refused, though only Di is left to need a position.
- `voters:` doesn't guard the declarations below the ballots. If the last line is `withdrawn: Al` and
  it's cut off, Al heads the list, with exit code 0. README.md only says to put `voters:` first.
- A slip in a group's name makes a second group, whose needs are added to the first's. On a list of 4
  with those votes, `quota 1 in top 3 for women` and `quota 2 in top 4 for woman`, with the same
  members, put Di at 2 and Bo at 3. Spelled alike, they put Bo at 2 and Di at 3.
- Hyphens and double quotation marks aren't matched as apostrophes are. With `Anne-Marie` on the
  `candidates:` line twice, once with a non-breaking hyphen (U+2011), she can be listed twice, or after
  withdrawing, with exit code 0. `Robert "Bob" Lee` and `Robert “Bob” Lee` are two people too. README.md
  warns only of different alphabets.
- A direction mark (U+200E, U+200F or U+061C), which often comes with pasted Hebrew or Arabic, gets a
  ballot refused as not a candidate's. That's safe and looks deliberate. But NOTES.md says that names
  match with or without invisible characters, and README.md that the tests try every one. They leave
  these out.
- `Reserved 2 For Youth` is refused for its capital F, while a quota's `For` may be in any case.

### What else was tried, with no bug found

- 20,000 random elections with quotas and fixed names, and nobody in two groups, against a search of
  every possible list. A file was refused just when no list could honor it, and each list met its
  quotas. In the 5,976 whose quotas would be met anyway, nobody moved (rule 12).
- In those that were counted: shuffling the lines, multiplying the voters by 10^17, and fixing a name
  at the position that it had won. None changed who was listed where.
- 20,000 files with no `fixed` line, against a build from before that ticket (23a5247). Every
  worksheet, message and exit code was the same (rule 14).
- 6,000 names with stacked accents and Turkish or Greek letters, composed and decomposed. UTF-16, a
  byte order mark in the middle of a file, and a tie of 100.
- Odd file names and options, `..` after a link, non-blocking pipes, a pause of 75 s in the input or the
  output, a limit on the output's size, and a closed input or standard error.
- With the worksheet, a million ballots took 5 s, or 14 s and 1.4 GB with long Cyrillic names. A list of
  450 from 600 candidates took 17 s. A list of 1,000 took 64 s, and one of 300 from 1,000 candidates
  with about 10^18 voters took 83 s. Those two worksheets are about 2 GB each, and the lists alone took
  under 20 s. Refusing one of 600 `fixed` lines under 600 quotas took 12 s.
