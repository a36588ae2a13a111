# Reviews

## 2027-01-08, at e5ecb04

### Bugs

**1. A quota or a reservation that's written after the group's name is dropped, with no warning.**

    positions: 4
    candidates: Ann, Bo, Cleo, Dev, Eli
    quota 1 in top 2 for women, 2 in top 4: Cleo, Eli
    9: Ann
    7: Bo
    5: Cleo
    3: Dev
    1: Eli

The right answer is to refuse line 3, with exit code 2. NOTES.md says that a name can't hold a
comma, and that a file with a mistake is refused (rule 7). Written as `quota 1 in top 2, 2 in top 4
for women`, the line puts Eli at 4.

The program exits with 0, for "every quota is met", and has one woman in the top 4:

    1  Ann
    2  Cleo  held for women, 2 in top 4
    3  Bo
    4  Dev

The worksheet says `Quota 1 in top 2 for women, 2 in top 4: Cleo, Eli`, so both quotas seem to be in
force. These lines give the same four names, also with exit code 0:

    quota 1 in top 2 for women, 2 in top 4 for women: Cleo, Eli
    reserved 2 for women, 4 for women: Cleo, Eli

The sentence in NOTES.md may have been meant for candidates' names only, and an owner may want a
group such as `youth, under 30`. These three lines still shouldn't give that list without a warning.

**2. A `fixed` line that can be honored is refused in place of the one that can't.** This is minor:
the file is rightly refused, and it takes a fixed member of two groups.

    positions: 4
    candidates: Ann, Cleo, Dev, Eli
    quota 2 in top 4 for youth: Dev, Eli
    quota 2 in top 4 for women: Cleo, Dev
    quota 1 in top 1 for women: Cleo, Dev
    fixed 4: Ann
    fixed 1: Eli
    fixed 3: Dev
    1: Ann, Cleo, Dev, Eli

The right answer is to refuse line 7, which gives position 1 to someone who isn't a woman. The
ticket says to refuse the line that can't be honored, by its number. Without line 7, the file is
counted, with Ann at 4. Without line 6, it's still refused.

The program blames line 6, which has no bearing on the top 1. That follows the rule in NOTES.md
("the last such `fixed` line"), so the rule is wrong here too.

    phragmen: line 6: with the names that are fixed, the quotas up to line 5 ask too much of the top 1, which has 0 open positions

**3. A group's name can be invisible.** This is minor too. In the first file, make line 3
`quota 1 in top 2 for X: Cleo, Eli`, where X is U+200B alone. NOTES.md says that a name can't be
invisible, so the line should be refused, as it is with no name at all. The program exits with 0, and
notes `held for` and nothing that can be seen. `reserved` does the same.

### Known gaps, for the owner to decide

README.md or NOTES.md names each of these, and each could hurt a user. All were tried.

- `candidates: Al King, Jr., Bo`, with the same tiebreak, `7: Al King, Jr.` and `3: Bo`, fills a list
  of two with `Al King` and `Jr.`, and exits with 0. So does `'Lee, Ann'` in single quotes.
- Ann with a Latin A and Ann with a Cyrillic one are both listed, even if one of them is fixed.
- A file that's cut short can change the winner, with exit code 0. With `4: Ann`, `3: Bo` and
  `2: Cy, Bo`, losing the last name makes Ann win in place of Bo, despite `voters: 9`. Without a
  `voters:` line, so does losing the last line.
- A quota can empty a reserved position that would have met it. With `reserved 2 for y: Dev` and
  `quota 1 in top 2 for y: Dev`, position 1 is held for Dev, who has the fewest votes, and 2 is vacant.
  Add `fixed 1: Ann`, and that line is refused, though Ann and then Dev would honor all three.
- A `fixed` line is refused if the quotas could only be met by one person who's in two groups.
- A reserved position stays vacant if its only member won an earlier position, or is fixed elsewhere.
- One withdrawal can get the whole file refused. With `quota 2 in top 3 for w: Bo, Cleo, Dev` and
  `fixed 4: Dev`, withdrawing Cleo refuses the `fixed` line, and the message doesn't mention Cleo.
- A fixed name that nobody approved gets the file refused, so a leader who was left off the ballot
  paper can't be fixed at 1.

### What else was tried, with no bug found

- 40,000 random elections against a separate model in exact fractions, with up to 11 candidates, and
  with fixed names, overlapping quotas, reservations, withdrawals and ties. About half were rightly
  refused. Every list, note and exit code agreed.
- Malformed and repeated `fixed` lines, numbers up to 2^63 - 1, a file from Windows, names that look
  like headings or comments, and a worksheet with vacant positions before a fixed one.
- An empty file, a folder, a link, a pipe, a closed output, the same file twice, and the program's own
  output as its input.
- With the worksheet, 100 positions and 100,000 ballots took 1 s with 10 names on each, and 4 s with
  50. A list of 400 from 5,000 ballots took 4 s, and one of 600 from five slates took 1 s.
