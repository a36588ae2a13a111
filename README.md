# phragmen

This command is for a nomination clerk who has to turn members' ballots into an ordered list of
candidates that represents minorities fairly. Each member approves any number of candidates. The
command prints the list, along with a worksheet in exact fractions from which observers can recheck
every position. It handles withdrawals, reserved positions, quotas and names that are fixed in advance.

It counts by Phragmén's method, one position at a time. Each winner adds one unit of *load*, which is
shared among the voters who approved that winner so that their loads come out equal. The load that
they reach is the winner's *level*, and each position goes to the candidate whose level would be
lowest. So voters who already have someone on the list weigh less for the next position.

## Counting an election

Write the election in a text file. This one is [examples/board.txt](examples/board.txt), in which 14
members approved Ann, Bo and Cleo, and one left the ballot blank:

    # The list for the board, from 30 members' ballots
    positions: 4
    candidates: Ann, Bo, Cleo, Dev, Eli, Fay
    withdrawn: Fay
    reserved 2 for youth: Eli, Fay
    tiebreak: Cleo, Ann, Eli, Dev, Bo, Fay
    voters: 30

    14: Ann, Bo, Cleo
    4: Ann, Fay
    9: Dev
    2: Dev, Eli
    1:

From the top of this project, build the command and run it:

    stet build
    tmp/main --list-only examples/board.txt

It prints the list:

    1  Ann
    2  Eli   reserved for youth
    3  Dev
    4  Cleo  tied with Bo; won by the tiebreak

Leave out `--list-only` to get the worksheet before the list. For each position, it shows every
contender's level and the sum that gives it, any tie, and the loads afterward.
[examples/board.out](examples/board.out) has all of it. Give `-` as the file to read standard input.

The exit code says how the run ended.

| Exit code | Meaning |
|-|-|
| 0 | Every position is filled, and every quota is met. |
| 1 | Some positions are vacant, because nobody was eligible. |
| 2 | The file or the command line has a mistake, or the file can't be read. Nothing is counted. |
| 3 | The count stopped at a tie that no declared tiebreak settles. |
| 4 | The output couldn't be written. |
| 5 | Every position is filled, but a quota's group has too few eligible members. |
| 141 | The output went to a pipe that was closed early, as by `head`. |

A worksheet for 100 candidates, 100 positions and 100,000 different ballots takes about two seconds.
The fractions grow with each round, so it's about 25 MB long.

## The election file

The file has these kinds of line, in which NAMES is a list of candidates with commas between them.

| Line | Meaning |
|-|-|
| `positions: N` | The list has N positions. This line is required. |
| `candidates: NAMES` | These were nominated, including any who withdrew. This line is required. |
| `withdrawn: NAMES` | They're passed over, as if they had been on no ballot. The rest of each ballot still counts. |
| `reserved 2, 4 for GROUP: NAMES` | Only these may take those positions. They contend for the open ones too. Several lines may name one group, if they have the same members in any order. Different groups may share members. |
| `fixed 5: NAME` | This candidate takes position 5, whatever the levels, and contends for no other (see [Fixed names](#fixed-names)). |
| `quota 2 in top 5, 4 in top 10 for GROUP: NAMES` | At least 2 of these are to be in positions 1 to 5, and 4 in positions 1 to 10 (see [Quotas](#quotas)). A group has the same members on all its quota and reservation lines. |
| `tiebreak: NAMES` | Of those in a tie, the one who's first in this order wins. The order may be drawn by lot. Unless it names all who are tied, the count stops. |
| `voters: N` | N members voted, counting blank ballots and those that name only withdrawn candidates. The file is refused unless its ballot lines add up to N. |
| `N: NAMES` | N voters approved these candidates. With no names, their ballots were blank. |

The file is UTF-8, and its lines may be in any order. A line that starts with `#` is a comment.

Every comma separates two names, so a name can't hold one, even in quotes. `"Lee, Ann"` is refused
for the unpaired quotation mark in `"Lee`, while `Robert "Bob" Lee` is a good name. But
`Al King, Jr.` is two candidates, with no warning, so write `Al King Jr.` instead.

All of a line's numbers go before `for`, which may be in any case. What follows is the group's name.
So that a rule isn't taken for part of it, the line is refused if that name holds a comma, a
semicolon, the words `in top`, or a number followed by the word `for`, in any case or spacing.
`under 30` and `Greens for Europe` are good names. But `women and 4` passes for a name too, so
`reserved 2 for women and 4` reserves only position 2, with no warning.

In a candidate's or a group's name, case doesn't matter, and ' ’ ‘ and ʼ are one apostrophe. Likewise
`-`, U+2010 to U+2015 and U+2212 are one hyphen, and " “ ” „ « and » are one mark. A candidate's name
is printed as the `candidates:` line has it. Letters of different alphabets stay different even if
they look alike, so Ann with a Latin A and Ann with a Cyrillic one can both be candidates, and both
be listed. A name with a direction mark, as often comes with pasted Hebrew or Arabic, is refused.

A misspelled group is a second group, and there's no warning. If one quota is for `women` and another
for `woman`, the second group's needs add to the first's, which can change the list.

The `voters:` line catches ballots that were lost or entered twice. Without that line, nothing shows
whether the file is complete. It can't catch errors that cancel out, or a ballot that has lost a
name. Nor does it notice a lost declaration: if the last line is `withdrawn: Al` and it's cut off, Al
may be listed. So put all the declarations above the ballots, `voters:` included.

## Quotas

`K in top N` asks for at least K of a group in positions 1 to N, however they won them. A quota
steps in as late as it can. Before each open position (one that's neither reserved nor fixed), the
count takes each quota's N from that position onward, smallest first.

- For each quota, take the members still lacking, but no more than are *left*: approved by someone,
  not withdrawn, not fixed and not listed. Subtract the positions reserved for that group, from this
  one through the quota's N.
- A group's *need* is the largest of these among its quotas up to the N in question, and never
  below 0.
- The *room* is the number of open positions from this one through N.

At the first N where the needs add up to the room, the position is *held* for the groups that have
a need there, and only their members contend. It isn't called held if that shuts out nobody who's
left. The worksheet gives N, the needs and the room, as in [examples/quota.out](examples/quota.out).
It also lists the reserved positions that count in advance, as in
[examples/reserved.out](examples/reserved.out).

    3  Bo
    4  Fay  held for youth

Once listed, in any position, a member counts for all their groups. **Until then, the count doesn't
rely on one person filling two needs, or on a position that's reserved for another group filling
any,** even if the two groups have the same members. So where groups share members, a position may be
held although the list would have met the quota anyway. That may use up the last member for a later
reserved position, which then stays vacant.

For the same reason, a file may be refused although some list could meet its quotas. With every K
taken in full, less the positions reserved for its group in its top N, the needs for each N have to
fit in the open positions from 1 to N. The first quota line at which they don't is refused.

If a group has fewer than K members who have an approval and haven't withdrawn, its need is just
those who are left, and no position is kept empty for it. A line follows the list, however the count
ended:

    Quota not met: 2 in top 5 for women (eligible members: 1)

## Fixed names

`fixed 3: Dev` settles a position apart from the ballot. There may be any number of these lines, with
the word in any case. Dev takes position 3, and contends for no other position, open or reserved.
When the count reaches position 3, and not before, Dev's supporters share one unit of load, as for any
winner. The worksheet shows that level and the loads, as in [examples/fixed.out](examples/fixed.out).

    1  Ann
    2  (vacant)  nobody else is left
    3  Dev       fixed

If only names fixed further down are left for an open position, it stays vacant and the count goes
on. A tie that isn't settled still stops the count, and no fixed name after it is listed.

A member who's fixed in a quota's top N counts toward it from the start, for all their groups. So
the quota asks that many fewer of the open positions.

A `fixed` line that can't be honored is refused, with its line number and the reason:

- It doesn't have exactly one position and one candidate.
- The position is past the end of the list, or greater than the number of candidates.
- The position is reserved, or the candidate has withdrawn.
- A line above has already fixed that position or that candidate.
- Nobody approved the candidate, so no voter could carry the position's load.
- It leaves too few open positions for the quotas, with every K taken in full. The message names a
  top that this line takes room from.
- It puts a member past a quota's N, and leaves fewer than K eligible members for the top N.

## What's proved

The proofs take the election as it was read, and each name on the `candidates:` line as a different
person. **Reading the file and printing the result are only tested, except as the last list here
says.** So a rule can hold for the count, and still be broken by a line that was misread.

These things are proved of every round:

- The voters' loads add up exactly to the number of positions filled.
- Every eligible candidate contends, and nobody else. Someone whom nobody approved is never eligible.
  A fixed name is the only one eligible for its position, and is eligible for no other.
- A position is held just when the rule under [Quotas](#quotas) says so, with that rule's N, needs and
  room. Only members of a group with a need are then eligible, and there's always at least one.
- Bringing a contender's supporters up to that contender's level takes exactly one unit. Those who
  are above it already stay where they are (see [NOTES.md](NOTES.md)).
- The winner has the lowest level. A position is left vacant only if nobody is eligible.
- The count finds exactly who is tied for the lowest level. The first of them in the tiebreak wins,
  or nobody does if it doesn't name them all.
- Nobody is listed twice, or after withdrawing, or in a position that's reserved for others.
- No voter's load goes down, and it only goes up for a winner whom that voter approved.
- The round finishes without a crash, given enough memory and stack. How long it takes isn't proved.

These are proved of the count as a whole:

- There's at most one round for each position. The count stops at a tie that the tiebreak doesn't
  settle. Otherwise, it never stops while a position could still be filled.
- Unless it stops at a tie before it, each fixed name is listed at its position, and nowhere else.
- Unless it stops at a tie, each quota's top N has at least K members, or else every member who has
  an approval and hasn't withdrawn.
- A quota is found not met just when fewer than K of its members have an approval and haven't
  withdrawn. The count has the right number of those members.
- The exit code that the count chooses, 0, 1, 3 or 5, means what the table under
  [Counting an election](#counting-an-election) says. That the command then exits with it is only
  tested.

These are proved of the reading and the printing:

- The count has exactly as many voters as the file's ballot lines add up to, and as its `voters:`
  line says, if it has one. Keeping each voter with the right names is only tested.
- In an accepted file, reservations and quotas whose groups' names match are for one group, with the
  same members. A reserved position only counts in advance for its own group. Which names match is
  only tested, and so is that names which don't match are different groups.
- The check for room passes just when the quotas fit in the open positions, with each K taken in
  full, less the members fixed and the positions reserved for its group in its top N. No file is
  accepted without passing it.
- In an accepted file, each fixed name has an approval and hasn't withdrawn, and its position is on
  the list and isn't reserved. No name has two positions, and no position two names. The limit by
  the number of candidates is only tested.
- The list is only printed once the count is over.
- A printed fraction has exactly the value of the load, level or sum that it was made from, and its
  decimal is the nearest one. Which figure goes where on the worksheet is only tested.

The proofs rely on the claims of Stet's own libraries, such as those for big numbers.

## What's only tested

- The rest of reading the file is only tested: that each line is read as it was meant, that a good
  file is accepted, and that a mistake is refused with the right line number and reason. That includes
  which reservations and quotas are for the same group, and which `fixed` line is blamed for a lack of
  room.
- Only tests show that nothing crashes outside the rounds, in reading the file, setting up the count
  or printing.
- Tests check which spellings are the same candidate or group. They try every cased letter, space and
  invisible character in Unicode, apart from control characters and direction marks. They also check
  that which apostrophe, hyphen or double quotation mark was typed never changes what's counted.
- The rest of what's printed is only tested, including that the list is the count's, that ties and
  unmet quotas are announced, and that fractions are in their lowest terms. test/observer.py writes
  1,200 random elections to files, with quotas in over half of them and fixed names in a third. It
  checks that each worksheet repeats the file's declarations and ballots, and then rechecks the rounds,
  the holds and every word of the list from the worksheet alone. For the order and spelling of the
  `Quota not met` lines, it goes by the file.
- src/model.tests compares each round with a slow model, using five candidates, up to three groups and
  any number of withdrawals and fixed names. It also tests these four things, none of which is proved:
  - A withdrawal counts as if the name had been on no ballot.
  - With nobody in two groups, quotas that the list would meet anyway move nobody, with or without
    reservations and fixed names.
  - On a list with no reservations, quotas or fixed names, voters who agree get their share of each
    top part.
  - The order of the ballots and of the `candidates:` line doesn't change who is listed where.

To check all of this, run `stet prove --thorough`, and then `stet test --thorough --scripts`.
