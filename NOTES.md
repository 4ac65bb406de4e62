# Notes

## Open questions
- **What if a room's questions were hidden, but its calculated 0 was sent?** A calculated value is a question about that room, and it wasn't left out, so rooms_listed is 0 and answered. It's not_shown if the calculation has the condition too, or if staff omit it. The alternative is to pass over such values there as well.
- **Is a named room there if it only has a default, or a 0 from a formula that the surveyor could type over?** Taken as yes, since neither can be told from what was typed.
- **What if a condition held, and the surveyor added no rooms?** The phone leaves the repeating group out then too, and conditions aren't evaluated, so rooms_listed is not_shown and not 0. That raises the average if such houses really have none.
- **Should more changes call for care?** README.md lists what a verdict doesn't look at. These could mislead, and are Comparable today: a unit that changed in a note above the question, a choice whose picture changed, a limit on the number of rooms, villages that swapped districts, and a condition such as `grade = 1` after the grades were renumbered. Comparing them would also mark many columns whose changes are harmless.
- **May a split keep a name that staff made up?** Taken as no, unless a different `becomes` has it too. If staff renamed stone to `rock`, and the next version only offers `stone_mud`, the draft's review of that row suggests `rock|stone_mud`. That can't be told from a slip, so it's refused, and the message says to write `stone|stone_mud`.
- **What about a mapping that already names a shared code after one of its labels,** as in `1_barpak` for both Barpak and Jiri? It can't be told from what staff wrote, so it's kept and used, and the codebook shows all of the labels. Staff have to correct those rows, or delete them and draft again.
- **Does "Other" offer the choices that it may cover?** Taken as no. If version 1 has `other|rubble|ashlar`, its masonry still has to list rubble and ashlar, or those houses would be left out of masonry's group.
- **What if a version with just a new choice's list is still awaiting review?** Its unreviewed row decides nothing, so the other versions' reviewed rows count, and may get the new choice flagged. Otherwise a draft could pick between staff's corrections unseen (rule 15).
- **Should a draft flag two questions that staff gave one column, once a version asks both?** Taken as no, since the rows that each one repeats agree. The first in the form keeps the column, and the second gets one of its own, which needs no review in houses.
- **Should a draft also refuse a row whose question its form no longer has?** Taken as no, though a merge does. The draft passes over that row, so a new question may get its column unflagged, and they'd share it if the old form were put back.
- **Should `--blank-is-none` count a house or room that was never asked the question?** Taken as no. It has no answer either, but rule 1 says that it's never a skipped one, so it stays unasked. It has no question to offer it a choice, so it would otherwise be not_offered, and the shares would be the same.

## Rules that must always hold
1. A question that a version of the form didn't have is marked unasked, and never as a skipped answer. A question that it did have is never marked unasked in its column.
2. An old choice that was later split is never counted as just one of its successors.
3. Every room is written once, and names the submission that it came from, which is in the table of houses.
4. No submission disappears or is counted twice unnoticed: each file is either a house or is listed with the reason why not.
5. What staff have corrected in the mapping is never overwritten, and no guess is used until they have checked it.
6. The codebook never calls answers comparable if their versions asked for different things, or showed different words with the question.
7. No answer is written under the label of a different choice, unless staff mapped it so.
8. No house is counted twice when its files name the same root.
9. A house whose rooms were all hidden by a condition, and left out, is never counted as having none.
10. A room is never dropped if a surveyor answered one of its mapped questions.
11. On every line of a tally, the eight counts add up to the number of houses or rooms that a merge writes for that combination.
12. Whichever successors the split answers really were, the true share lies between a tally's low and high, before rounding.
13. With `--blank-is-none`, a house or room where nothing was ticked is in the share's total for every choice that its question offers.
14. `--blank-is-none` never changes a line's yes or maybe, or what its eight counts add up to.
15. A draft never picks between staff's corrections, or takes a repeating group's question to be about rooms, without their review.
16. No folder or file that's named in a command is silently passed over.

## Other rules
- Staff decide in the mapping that a choice was split, since a form can't say so. A merge refuses to run while any of the draft's guesses is unreviewed.
- An answer about the whole house stays in houses.csv once its question moves into the rooms, and isn't copied to any room. It only becomes a room's if the mapping names that room.
- The questions of repeating groups that aren't rooms, such as household members, floors or a room's cracks, are omitted, and the codebook lists them.
- Submissions that share an id but differ, or are rival edits of one original, are all left out and reported, until staff remove the wrong file.
- If a choice's `becomes` names another version's choice in that column, by its code or as the draft would name it, and that choice is split, it also has to list each of those successors that its own version doesn't otherwise offer. If not, the merge is refused, unless the row has `not split` under review.
- If a choice shares a name with another version, it also has to list that version's narrower choices, such as "Stone with mud" for "Stone", and whatever that version's row for the same choice adds to its names, unless its own version offers them. `not split` overrides this too.
- A merge refuses a split's successor that's nowhere else in its column, and `not split` doesn't override that. A choice's drafted name includes a numbered one, such as `stone_2`, if the draft could have given it that.
- A merge refuses a choice's row if the form gives its label only to another code of that question. Each of a shared code's labels counts by itself, and so does each translation while the list has translations. The choices of an omitted question aren't checked.
- The draft flags a new question if the reviewed rows that it repeats disagree on table, column or room, and names each alternative and a version that has it. Omitted rows agree with each other. A question repeats a row if it has the same path, repeating group, kind, label, hint, titles and inserted answers.
- The draft flags every question that it puts in rooms from a repeating group, unless it repeats a reviewed row and gets that row's column.
- The draft flags a new choice if a reviewed row in its column has its code and labels, but not the set of names proposed. If some of the reviewed rows for that choice are from questions with just the new one's codes and labels, only those count. A choice with no reviewed row is flagged if it repeats one that was flagged in this way.
- The draft flags a new version that lacks a choice of the versions drafted before it, or that offers a successor by itself as well as in a split. It doesn't if a settled version has just the same choices.
- While all of a column's questions need review, the draft flags its choices if a column that their version leaves unfilled has one of their names, but not just the same choices.
- A version is named by its form's id and version, as in `house:2`. Two different forms with one name are refused. Versions are ordered by name, with numbers by value, which only affects the order of rows and columns and the draft's proposals.
- A column takes its name from the first version that has it. A choice whose code is a bare number is drafted with its label, as in `1_mud`.
- A note, a node that nothing shows or fills in, a question whose condition is `false()`, and everything under `meta` aren't questions. Calculated and preloaded values are.
- A question that staff omit in only some versions is unasked in those. An omitted question's choices get no rows until it's given a table and the draft is run again.
- Conditions aren't evaluated. A missing element is not_shown if its question or a group around it has a condition, and otherwise unanswered. A blank element is always unanswered.
- A house with a cell that's unanswered only because its element is missing is listed as `question_missing`, if some house of its version has a blank answer. That's a blank element of any of the form's questions, even an omitted one. A blank group, note or `meta` field doesn't count, and nor does a file that's left out.
- If two versions have the same split choice, and only one also offers a successor of it by itself, they're only compared after grouping.
- The codebook compares conditions, formulas, constraints, filters and inserted answers as text, so one that mentions a renamed question counts as changed. A blank constraint is none.
- What the phone preloads, such as the start time, and what an action such as `setvalue` sets, count as a formula. An action that only gives a shown question its default doesn't.
- A question is at best "Compare with care" if its hint, its groups' titles or the answers that these or its label insert differ between versions. The draft follows it as if they didn't, and flags its row. A hint or a title that only one version has is a difference, and an added translation isn't.
- Words that change in a language that both versions name are a difference, even if the old ones were a copy of another language's.
- A guidance hint counts as part of the hint, a group's hint as one of its titles, and words in markup such as `<b>` as inserted. A calculated value has the titles of the groups that it's in. A choice whose label inserts another answer is reworded.
- A repeating group of rooms is compared with the same one in another version, or else with one that its own version lacks in that column. With neither, the column calls for care.
- Where both versions ask about a room by name, its hint, titles and inserted answers are compared with that room's alone.
- Answers other than choices are copied as written, without the white space around them. Numbers and dates aren't checked or converted.
- Choices from an attached file or from other answers pass through as they are, unless staff add rows for them.
- A choice question with the appearance `search(…)` takes its choices from an attached file. Only its items whose codes are whole numbers, such as 99 or -98, are choices of its own and are drafted.
- A code that's in a list several times is one choice. If its labels differ, it's a shared code: it's drafted by its code alone, as in `1`, and the mapping and the codebook give all of its labels. It's reworded if another version has other labels for it, in whatever order. A missing label counts as a different one.
- A shared code takes the name that another version has for the same labels, unless that is a name such as `1_barpak`. It's then drafted by its code, and flagged.
- Every row of a repeating group of rooms is a room, even a blank one. A room that an older form asked about by name exists only if one of its questions has an answer, other than a calculated zero or `NaN`. A value is calculated if it has a formula, and is read-only or isn't shown.
- rooms_listed counts a house's rows in rooms.csv, and is unasked if its version has no questions about rooms. Questions that staff omit don't count towards that, or towards its being not_shown.
- Identical submissions with one instanceID count once. An edit replaces the submissions that its deprecatedID and its rootUuid name, other than itself, and its rooms are linked to the edit. Neither needs attention. These ids may be under `meta` or be attributes of the root element, and are compared exactly.
- A submission with no instanceID gets the id `file:` and its path. Two of those with the same answers are both kept, and reported.
- A submission is left out and reported if it's malformed, not UTF-8, nested more than 100 deep, encrypted, of an unknown version, or has an element twice that its form doesn't repeat. A disk error stops the whole merge.
- An answer to something that isn't a question of its version is reported, and stays out of the tables.
- Every command refuses a repeated option that takes a value, other than `--by`, even if the values are equal.
- Folders are searched at any depth for `.xml` files, and one with none is refused. Links aren't followed: one among the submissions is reported, and one among the forms is refused.
- `--out` is replaced whole, and only if it has nothing but an earlier merge's files, which are known by their names and first headings. Its parent has to exist. A second merge that's saving to it at the same moment is refused.
- CSV files have a byte-order mark and CR LF, for Excel. A cell that would run as a formula gets a `'` in front, and in the mapping so does a code such as `01`.
- The mapping may use commas or semicolons, and staff may reorder its rows and columns, or add columns of their own.
- A tally only has a line for a set if the codebook says to count it together, which it doesn't if every version has the same split choices.
- In a tally, a room's own question is the one for that named room or that repeating group, so two rooms of one house may be offered different choices.
- A tally orders a set or a split answer by its whole name, bars included. As with versions, a longer run of digits comes later, so 10 is before 007 and 9.5 before 9.25, and a value that starts with a digit comes after those that don't.
- In a tally, an answer from outside the form is one name, even if it has a bar in it, or a space where the question takes one choice. The exception is one among several choices that's spelled just like a split choice's `becomes`, in an answer that has a split choice: the tables can't tell it from that choice, and nor can a tally.
- A column is named twice if it's both tallied and given to `--by`. A tally checks its columns before it reads any submission, and gives its warnings before its first line.
- A tally's `low` and `high` don't allow for a split answer in a `--by` column. So the rows for `stone_mud` leave out the older stone houses that really were stone with mud, and their bounds only speak for the houses that they count.
- A tally can't be broken down by rooms_listed or room_position. Only the columns that the codebook gives a verdict are known, and form_version.
- `--blank-is-none` is refused if any of the tallied column's questions takes one choice, even in a version that has no submissions. That refusal comes before the one for a column that's not comparable, whose advice wouldn't help.
