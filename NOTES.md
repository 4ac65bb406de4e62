# Notes

## Rules that must always hold

A link is to the limits in README.md that qualify that rule.

1. A question that a version of the form didn't have is marked unasked, and never as a skipped answer. A question that it did have is never marked unasked in its column. See [mistakes that a mapping can hide](README.md#mistakes-that-a-mapping-can-hide).
2. An old choice that was later split is never counted as just one of its successors. See [mistakes that a mapping can hide](README.md#mistakes-that-a-mapping-can-hide).
3. Every room is written once, and names the submission that it came from, which is in the table of houses.
4. No submission disappears or is counted twice unnoticed: each file is either a house or is listed with the reason why not. See [houses that are counted twice or lost](README.md#houses-that-are-counted-twice-or-lost).
5. What staff have corrected in the mapping is never overwritten, and no guess is used until they have checked it. See [mistakes that a mapping can hide](README.md#mistakes-that-a-mapping-can-hide).
6. The codebook never calls answers comparable if their versions asked for different things, or showed different words with the question. See [changes that a verdict misses](README.md#changes-that-a-verdict-misses).
7. No answer is written under the label of a different choice, unless staff mapped it so. See [mistakes that a mapping can hide](README.md#mistakes-that-a-mapping-can-hide).
8. No house is counted twice when its files name the same root.
9. A house whose rooms were all hidden by a condition, and left out, is never counted as having none. See [rooms that are miscounted](README.md#rooms-that-are-miscounted).
10. A room is never dropped if a surveyor answered one of its mapped questions.
11. On every line of a tally, the eight counts add up to the number of houses or rooms that a merge writes for that combination.
12. Whichever successors the split answers really were, the true share lies between a tally's low and high, before rounding. See [tallies that can mislead](README.md#tallies-that-can-mislead).
13. With `--blank-is-none`, a house or room where nothing was ticked is in the share's total for every choice that its question offers. See [tallies that can mislead](README.md#tallies-that-can-mislead).
14. `--blank-is-none` never changes a line's yes or maybe, or what its eight counts add up to.
15. A draft never picks between staff's corrections, or takes a repeating group's question to be about rooms, without their review.
16. No folder or file that's named in a command is silently passed over.

## Other rules

These are the rules that neither SPEC.md nor README.md gives.

### Forms
- A version is named by its form's id and version, as in `house:2`, and two different forms with one name are refused. Versions are ordered by name, with numbers by value, which only affects the order of rows and columns and the draft's proposals.
- A note, a node that nothing shows or fills in, a question whose condition is `false()`, and everything under `meta` aren't questions. Calculated and preloaded values are.
- What the phone preloads, such as the start time, and what an action such as `setvalue` sets, count as a formula, unless the action only gives a shown question its default. A value is calculated if it has a formula, and is read-only or isn't shown.
- A list that's built from other answers, a `select_one_external` and a list with the appearance `search(…)` all count as choices from an attached file. A searched list's only choices of its own are the items whose codes are whole numbers, such as 99 or -98.
- A choice has its labels whatever characters are in its code. A code that's in a list several times is one choice. If its labels differ, or one is missing, it's a shared code, and the mapping and the codebook give all of its labels.

### The draft
- A column takes its name from the first version that has it. A choice whose code is a bare number is drafted with its label, as in `1_mud`.
- A shared code is drafted by its code alone, as in `1`. It takes the name that another version has for the same labels, unless that stands for just one of them, as `1_barpak` does. It's then drafted by its code and flagged, though a merge still uses the older row's name.
- A new version of a question is drafted as staff mapped the others. It repeats a row if it has the same path, repeating group, kind, label, hint, titles and inserted answers. If only the last three differ, it's followed and flagged. If the reviewed rows that it repeats disagree on table, column or room, it's flagged, with each alternative and a version that has it. Omitted rows agree with each other.
- If staff gave two questions one column and a new version asks both, the first in the form keeps it. The second gets a column of its own, which needs no review in houses.
- Every question that the draft puts in rooms is flagged, unless it repeats a reviewed row and gets that row's column. The questions of other repeating groups, such as household members, floors or a room's cracks, are omitted, and the codebook lists them.
- A new choice is flagged, with the alternatives, if a reviewed row in its column has its code and labels but not the set of names proposed. If some of those reviewed rows are from questions with just the new one's codes and labels, only they count, and a row that awaits review never does. A choice with no reviewed row is flagged if it repeats one that was flagged in this way.
- A new version is flagged if it lacks a choice of those drafted before it, or offers a successor by itself as well as in a split, unless a settled version has just the same choices.
- While all of a column's questions need review, its choices are flagged if a column that their version leaves unfilled has one of their names, but not just the same choices.
- A draft passes over a row whose question its form no longer has, so a new question may get that column unflagged. A merge refuses the row.

### The mapping
- It may use commas or semicolons, and staff may reorder its rows and columns, or add columns of their own.
- A question that's omitted in only some versions is unasked in those. An omitted question's choices get no rows until it's given a table and the draft is run again.
- A merge refuses a choice that leaves out a name which it seems to cover, unless its own version offers that name or its row has `not split`. "Other" doesn't offer the choices that it may cover. A choice has to list:
  - the successors of another version's split choice that it names, by its code or as the draft would name it
  - the narrower choices, such as "Stone with mud" for "Stone", of a version that it shares a name with, and whatever that version's row for the same choice adds to its names
- A merge refuses a successor that's nowhere else in its column, as in `stone|brik`, even with `not split`. It has to be a choice's code, a name that the draft could have given, such as `1_stone` or `stone_2`, or in a `becomes` with a different set of names. That goes for a name that staff made up too, so if they renamed stone to `rock`, `rock|stone_mud` is refused though a review may suggest it, and the message says to write `stone`.
- A merge refuses a choice's row if the form gives its `label` only to another code of that question, as when 1 Mud and 2 Brick were swapped in its file. Labels are compared exactly. Each of a shared code's labels counts by itself, and so does each translation while the list has translations. An omitted question's labels aren't checked.

### Submissions
- Identical submissions with one instanceID count once. An edit replaces those that its deprecatedID and its rootUuid name, other than itself, and its rooms are linked to the edit. Neither needs attention. These ids may be under `meta` or be attributes of the root element, and are compared exactly.
- Submissions that share an id or a root, or are edits of one original, are one visit. If several of them aren't replaced and differ, all of the visit's files are left out as a conflict, until staff remove the wrong one.
- A submission with no instanceID gets the id `file:` and its path. Two of those with the same answers are both kept, and reported.
- A submission is left out and reported if it's malformed, not UTF-8, nested more than 100 deep, encrypted, of an unknown version, or has an element twice that its form doesn't repeat. A disk error stops the whole merge.
- In forms and submissions, two character references that make a surrogate pair, such as `&#55357;&#56832;`, are that one character. A lone half becomes a replacement character, and text in CDATA is kept as written.

### Answers and rooms
- A missing element is not_shown if its question or a group around it has a condition, and otherwise unanswered. A blank element is always unanswered.
- A form may have gained a question and kept its version. So a house with a cell, in either table, that's unanswered only because its element is missing gets one `question_missing` row in problems.csv, which names those questions. Some exports drop all blanks, so that only happens if a house of its version has a blank element for one of the form's questions, even an omitted one. A blank group, note or `meta` field doesn't count, and nor does a file that's left out.
- Answers other than choices are copied without the white space around them, and numbers and dates aren't checked or converted. An answer to something that isn't a question of its version is reported, and stays out of the tables.
- An answer about the whole house stays in houses.csv once its question moves into the rooms. It only becomes a room's if the mapping names that room.
- Every row of a repeating group of rooms is a room, even a blank one. A named room exists only if one of its mapped questions has an answer other than a calculated zero or `NaN`, though such a value is written if the room has another answer. A typed 0 counts, and so do a default, any other calculated value, and a 0 from a formula that the surveyor could have typed over.
- rooms_listed is unasked if its version has no mapped question about rooms. It's blank and not_shown if the phone left out every repeating group of rooms and every mapped question about a named room, even a calculated one, and each has a condition on it or around it.

### Verdicts
- A verdict compares each version's kind of answer, choices, label, hint, group titles, inserted answers, conditions, formula, constraint, range, filter and kind of file. Conditions, formulas, constraints, filters and inserted answers are compared as text, so one that was only rewritten, or mentions a renamed question, has changed. A blank constraint is none.
- A question is at best "Compare with care" if its hint, its titles or the answers that these or its label insert differ, or only one version has them. A guidance hint counts as part of the hint, a group's hint as one of its titles, and words in markup such as `<b>` as inserted. A calculated value has the titles of the groups that it's in.
- An added translation isn't a difference. Words that change in a language that both versions name are one, even if the old ones were a copy of another language's.
- A choice is reworded if its label inserts another answer, and a shared code is if another version has other labels for it, in whatever order.
- If two versions have the same split choice, and only one also offers a successor of it by itself, they're only compared after grouping.
- A repeating group of rooms is compared with the same one in another version, or else with one that its own version lacks in that column. With neither, the column calls for care. Where both versions ask about a room by name, its hint, titles and inserted answers are compared with that room's alone.

### Tallies
- A tally checks its columns before it reads any submission, and gives its warnings before its first line. It refuses:
  - an unknown column, including rooms_listed and room_position, or one that's named twice, as when it's both tallied and given to `--by`
  - a tallied column with a question that isn't one choice or several choices
  - `--blank-is-none` if any of the tallied column's questions takes one choice, even with `--by form_version` or in a version that has no submissions
  - a `--by` column with a question that takes several choices or a ranking, or a column of rooms in a tally of houses
  - last of all, a column that's "Not comparable", unless `--by form_version` is given
- There's a line for each name that the column's choices become or that's among its answers. A set only has a line if the codebook says to count it together, which it doesn't if every version has the same split choices.
- A room's own question is the one for that named room or that repeating group, so two rooms of one house may be offered different choices.
- An answer from an attached file is one name, even if it has a bar in it, or a space where the question takes one choice. The exception is one among several choices that's spelled just like a split choice's `becomes`, in an answer that has a split choice, since the tables can't tell it from that choice.
- A `--by` column has lines for each value and status that occurs. A split answer is a value of its own there, and blanks come last, which `--blank-is-none` doesn't change.
- A set or a split answer is ordered by its whole name, bars included. As with versions, a longer run of digits comes later, so 10 is before 007 and 9.5 before 9.25, and a value that starts with a digit comes after those that don't.
- `low` and `high` have one decimal, with exact halves rounded up, and are blank if their total is 0.

### Files and options
- An option that takes a value is refused if it's given twice, even with equal values, unless it's `--by`.
- Folders are searched at any depth for `.xml` files, and one with none is refused. Links aren't followed: one among the submissions is reported, and one among the forms is refused.
- `--out` is only replaced if it has nothing but an earlier merge's files, which are known by their names and first headings. Its parent has to exist. A second merge that's saving to it at the same moment is refused.
- CSV files have a byte-order mark and CR LF, for Excel, but a tally prints plain line feeds and no mark. A cell that would run as a formula gets a `'` in front, and in the mapping so does a code such as `01`.
