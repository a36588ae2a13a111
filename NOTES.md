# Notes

## What must always hold
1. After every round, the voters' loads add up exactly to the number of positions filled.
2. Each position goes to the eligible candidate with the lowest resulting load. Nobody is eligible
   who is listed already, has withdrawn, or is outside the groups that the position is reserved or
   held for. A fixed name is the only one eligible for its position, and is eligible for no other.
   It's listed there unless the count stops at a tie before it.
3. True ties are announced, and are settled only by the declared tiebreak.
4. A voter's load never goes down, and only goes up for a candidate whom that voter approved.
5. An observer can recheck every figure and every position from the worksheet alone.
6. No ballot is dropped or guessed at. The count has exactly the voters on the ballot lines, and as
   many as the file declares, if it does. A file with a mistake is refused, with its line number.
7. In any file that's counted, a group has the same members wherever it's named, across quotas and
   reservations alike.
8. Which apostrophe, hyphen or double quotation mark was typed never changes who is listed where.
9. Unless the count stops at a tie, each quota's top N has at least K members, or else every member
   who has an approval and hasn't withdrawn.
10. With nobody in two groups, quotas that the list would meet anyway move nobody, even with
    reservations.
11. A `fixed` line that's refused for lack of room itself takes room from the top that its message
    names.

## Other rules
These are the rules that neither SPEC.md nor README.md gives.

### The count
- A supporter who already carries more than the new level keeps that load and takes no share, and
  the others come out level. That can only happen after a reserved or held position, or at or after
  a fixed one, and the worksheet says where it does.
- Every tie for the lowest level needs the tiebreak, even if all who are in it would be listed anyway.
- A reserved position that nobody is eligible for stays vacant, and the count goes on. It isn't
  opened to others, and nobody is held back from an earlier position to save them for it. That
  goes too for one whose remaining members are all fixed elsewhere.
- A vacant position adds no load, and later positions keep their numbers.
- There may be more positions than candidates. The count ends at the first open position that
  nobody can take and that has no fixed position after it, and the rest are vacant.
- A group may have no members. Its reserved positions are then vacant, and its quotas aren't met.
- A group's quotas may be in any order, and one may ask for no more than another with a smaller N.

### Names
- Names match however their accents were typed, whatever spaces are between their words, and with
  or without invisible characters other than direction marks. The blank braille cell, U+2800, is a
  space.
- Letters that can share a capital are the same letter, such as ß and ss, or the Turkish ı and i.
  So Sıla and Sila can only both stand with something more in their names, such as an initial.
- A candidate's or a group's name can't be invisible, or hold a control character. A group's can't
  hold a colon.
- In a group's name, a digit or a punctuation mark ends a word, and `intop` is taken for `in top`.
  So `2in top4` and `U30 for Europe` are refused, while `Berlin top team`, `4 forwards` and
  `60+ for Europe` aren't.
- A candidate's name can't hold an odd number of double quotation marks, counting " “ ” „ « and »
  together.
- No candidate can be called (nobody), (none declared), (vacant) or (undecided), which are printed
  where there's no name.

### What's refused
- The file is refused for a name that isn't a candidate's, a name that's twice on one line, a
  repeated heading, or a position that's reserved twice or is past the end of the list.
- A quota line is refused for an N that's past the end of the list, or that its group already has.
- A line is refused if its members differ from those on the group's first line, even just in one who
  withdrew. The message names the group and that first line.
- The number of candidates, which a fixed position can't exceed, includes those who withdrew.
- `voters:` is at least 1, like a ballot line's number, so a file with no ballots leaves it out.
- The file is refused for any other line break than LF or CR LF inside a line, such as a form feed,
  and for any control character but a tab in a comment. Either could make part of a comment look
  like a ballot.
- The number of positions, and of voters in all, can be at most 2^63 - 1. Fractions have no limit.

### Which line is blamed
- If the ballot lines don't add up to `voters:`, the file is refused at that line, with both numbers.
  A mistake on a ballot line, such as a total that's too large, is reported first.
- Whether the quotas ask too much is judged with all of the file's reservations, even those below
  them. So any other mistake on a quota's, a reservation's or a `fixed` line is reported first.
- Where the quotas up to the line that asks too much would fit without some `fixed` line and those
  below it, a `fixed` line is refused in that line's place. The message names the smallest top that's
  short of room, and the line is the last one at which that top goes from enough room to too little.
- Where too many of a group are fixed past a quota's N, the line that's refused is the first one too
  many, for the first such quota. That holds even if the group has fewer than K eligible members.

### What's printed
- A reservation is printed with its own line's spelling of the group, and order of members.
- A held position names its groups in the order and spelling of their first quota lines. The
  worksheet repeats all of a group's quotas on one line, with that spelling and that line's members.
  A `Quota not met` line spells the group as the quota's own line does.
- The worksheet repeats the fixed names in the file's order.
- The worksheet puts equal ballots together, and numbers them in the order that they first appear.
