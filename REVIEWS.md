# Reviews

## 2027-01-07, of ee429df

I read all of the code, and ran the built program on about 30 small surveys and a few large ones. They had odd codes, labels and file names, phone numbers and formulas, copies and edits, files that were cut short or joined, links and pipes, one folder inside another, mappings with blank lines and extra columns, four drafts or merges at once, a full disk, 200,000 rooms in a house, lists of 36,000 items, and up to 50 versions. I found nothing wrong in `--blank-is-none` itself.

### Bugs, worst first

**1. A translated choice whose code has a `)` loses its label, so a changed choice is called Comparable.**
- Input: two versions of a question `age`, with items such as `<item><label ref="jr:itext('/data/age/new_(a):label')"/><value>new_(a)</value></item>`. The itext entry `/data/age/new_(a):label` says "Under 5 years" in version 1, and "Under 20 years" in version 2. `old_(b)` changes to match. Draft, merge and tally.
- Right: the draft flags both choices as reworded, and the verdict is "Compare with care" (rules 5 and 6). That's what happens with the codes `new_a` and `old_b`.
- Seen: the draft has blank labels and 0 rows to review. The codebook says "Comparable", and shows `new_(a) ""`. The tally gives no warning. With `(a)` Mud and `(b)` Brick swapped in version 2, a mud house and a brick house are tallied as 100% `(a)`, against rule 7. Every exit code is 0.

**2. A house is counted twice, unreported, if a server gave one of its two copies an id.**
- Input: a submission with no instanceID, from the phone and from a server's export. phone/1.xml is `<data id="house" version="1"><owner>Ram</owner></data>`, and server/1.xml is the same with `instanceID="uuid:9" submissionDate="2016-01-01"` on its root.
- Right: the pair is reported and the exit code is 1, since no submission is counted twice unnoticed (rule 4). That's what happens if the server's copy has only the date.
- Seen: two houses, `file:phone/1.xml` and `uuid:9`, an empty problems.csv and exit code 0.

**3. Many versions with a long list take minutes.**
- Input: 50 versions, as when a form gets a new one each time that it's deployed. Each has the same list of 4,000 villages, a wall question and one submission.
- Right: seconds. The draft takes 6 s, and `tally --column houses.wall` takes 2 s.
- Seen: the merge of those 50 houses takes 128 s, and that tally with `--by houses.village` takes 139 s. The merge takes 17 s with 25 versions, and 0.6 s with 5. With no long list, 40 versions that each ask 10 questions about 10 named rooms take 54 s, on a busy machine.

**4. A question gets another list's choices if both lists are in one instance.** This needs a form written by hand.
- Input: `<instance id="c"><root><wall><name>mud</name>…</wall><roof><name>cgi</name>…</roof></root></instance>`, and a wall question whose itemset is `instance('c')/root/wall`. One house answers `mud`, and another `cgi`.
- Right: mud is the only choice, so `cgi` is invalid and reported, and the tally has no line for it.
- Seen: `cgi` is drafted as a wall and is answered. The tally gives it 50%, with exit code 0.

### For the owner to decide

I saw each of these. They may be meant, but could hurt. Unless it says otherwise, there's no warning and the exit code is 0.

Not in README.md or NOTES.md:
- **A second `--submissions` replaces the first.** With three houses in `a` and one in `b`, `--submissions a --submissions b` writes one house and says "left out 0 files". A second `--column` is refused.
- **An edit ends a conflict.** Ram's and Sita's houses share `uuid:a`, and are reported. Once an edit of Ram's arrives, both are listed as replaced, and Sita's house is gone with nothing needing attention. NOTES.md has a rule for each half, and doesn't say which wins.
- **A list that moves to an attached file is tallied twice.** Version 1's `1` Barpak is drafted as `1_barpak`, and version 2's stays `1`, with nothing to review. When half of each version's houses are in Barpak, `1_barpak` has a low and a high of 25.0. The tally does say "Compare with care".
- **A copy whose instanceID a server moved from `meta` to the root is a conflict** with the phone's, though the answers are the same. Both are left out, with exit code 1.
- **Edits to an earlier merge's houses.csv are lost** when the merge is run again.

Gaps that README.md or NOTES.md names:
- **Renumbered follow-ups are mixed.** Wall and Roof swap `q1` and `q2`, and each has a "Specify other". The draft follows and flags the two questions, but not their follow-ups. `q1_other` then has walls from one version and roofs from the other, and is Comparable.
- **A unit that changes in a note,** from "Measure in feet" to "Measure in metres", leaves the length Comparable.
- **A shared code is one line of a tally.** Barpak and Jiri are both `1`, which gets 100%, and `--by` puts them in one group.
- **A choice that a filter hid is a `no`.** Slate is only offered in the hills, and the one hill house has it. With a house in the plains, its share is 50%.
- **`--blank-is-none` leaves out a named room that has no other answer.** If room 1 is damp and nothing was ticked for room 2, damp is 100%. Rule 13 reads as if it would be 50%.
- **`--blank-is-none` counts a missing list as none** even if its condition held, as when the list was added without a new version.
- **A split `--by` answer isn't in the bounds.** Three older stone houses had major damage, and the one `stone_mud` house didn't. For `stone_mud`, major's high is 0.0, and the truth could be 75%. The tally does warn of the split.
- **A house that was edited twice is two houses** if the middle file is missing and there's no `rootUuid`.
- **A default makes a named room exist,** and a house whose surveyor could add rooms and added none is not_shown.
- **Masonry mapped to `stone` alone is accepted,** though the next version has Stone and Brick.

## 2027-01-07, of 9b3138a

A second review of the same code, so the bugs above are still open and aren't repeated here. I read the code, and ran the built program on about 25 surveys, looking mostly at what a draft leaves unflagged once staff have corrected the mapping, or when versions arrive late. I also tried long lists that differ between versions, "Other" in a long list, and 10 versions of 600 renamed questions.

I found nothing wrong with codes that have apostrophes, tabs or Unicode spaces, notes of several lines in the mapping, an `--out` that's a file, a link or `.`, hidden folders, or a 150 MB answer. If the Go process is killed during a merge, the earlier results stay, though the exit code is 101 and not 2.

### Bugs, worst first

**1. People are counted as rooms after staff have corrected every flagged row.**
- Input: a form with the repeating groups `room` (`area`) and `room_users` (`name` and `age`), and a house with one room and three people. Draft. `room_users/name` is flagged "each row of room_users is taken to be a room", so set it to `omit`. Clear the reviews, and merge.
- Right: `room_users/age` rests on the same guess, so it's flagged too, or the merge refuses (rule 5). The house has one room.
- Seen: `room_users/age` is drafted into rooms with no review. rooms.csv has four rooms, `rooms_listed` is 4, and the exit code is 0.
- Also seen: staff map version 1's group `details` to rooms. Version 2 renames it `rooms`, and uses `details` for household members. `details/name` is drafted into rooms with no review, and each member is a room.

**2. Where staff mapped two versions differently, a third gets the last one's mapping, unflagged.**
- Input: versions 2 and 3 ask "Length of the house", under the notes "Measure in feet" and "Measure in metres". Staff give them the columns `length_ft` and `length_m`, as README.md says to. Then version 1 turns up, which is just the same as version 2. Draft and merge.
- Right: version 1's row gets `length_ft`, or is flagged, since picking one of two corrections is a guess (rule 5).
- Seen: it gets `length_m`, with 0 rows to review. 30 feet is written beside 9 metres, the column is "Comparable", and the exit code is 0.
- Also seen: staff omit `cost` in version 2 alone, whose constraint was broken. Version 3 is just the same as version 1, and is drafted as `omit` with no review, so its answers are unasked. And if "Grade 3" becomes `collapsed` in version 2 and `moderate` in version 3, a late version 1 gets `moderate` with no review.

**3. A draft from a folder that lacks the older forms puts new questions in their columns, unflagged.**
- Input: the mapping has version 1, whose `q1` is "Wall material", with `a` Mud. Version 2's `q1` is "Roof material", with `a` Thatch. Draft with `--forms` naming a folder that has only version 2. Then put both forms in one folder, draft again, and merge.
- Right: README.md asks for every version, so the draft refuses, as a merge does when the mapping has a version with no form. Or it flags the rows, as it does when it has both forms. README.md says that it flags each new question "unless that gets a column of its own".
- Seen: both drafts say 0 to review, and the merge exits with 0. Walls and roofs share `q1`, and a tally gives `a` 100% for a mud wall and a thatched roof. The only sign is "Compare with care".

**4. A tally takes minutes if "Other" covers a long list.**
- Input: version 1 has 600 villages and Other. Version 2 has those, 3,400 more and Other. Accept the draft, in which the older Other may be any of the new villages. There are 20,000 houses, half in each version, and 2,000 of the older ones answered Other. Run `tally --column houses.v`.
- Right: seconds, since README.md says that a tally takes about as long as the merge. That takes 2.6 s.
- Seen: 130 s. It takes 1.4 s if Other is mapped to `other` alone.

**5. A question that was locked at its default is answered, and Comparable.**
- Input: both versions have "Has a grant been paid?", with the default `no`. Version 2 adds `readonly="true()"`, so nobody can answer it. Version 1's house says yes, and version 2's has the default.
- Right: the draft flags it or the verdict calls for care, since only one version asked it (rule 6). Being read-only isn't among the things that README.md says a verdict doesn't look at.
- Seen: 0 rows to review, "Comparable", and a tally that gives yes 50% with no warning.

**6. A house is counted twice, unreported, if an export dropped a blank from one of its two copies.**
- Input: a form with `owner` and a note `n`, and two submissions with no instanceID. One has `<owner>Ram</owner><n/>`, and the other has `<owner>Ram</owner>`. README.md says that some exports drop blanks.
- Right: the pair is reported and the exit code is 1, since they have the same answers (rule 4).
- Seen: two houses with the same cells, an empty problems.csv and exit code 0. A blank question with a condition does this too. If the copies share an instanceID, they're a conflict, and both are left out with exit code 1.

### For the owner to decide

I saw each of these. Unless it says otherwise, there's no warning and the exit code is 0.

Not in README.md or NOTES.md:
- **An omitted question comes back under a new name.** Staff omit `phone`, and the next version calls it `mobile`, "Mobile number". The numbers go into houses.csv with nothing to review.
- **The mapping may have cells too long for Excel,** whose limit is 32,767 characters. With wards 1 to 9 in each of 4,000 villages, labelled by village, a label and a review each had about 68,000. I had no spreadsheet to open it in.
- **A merge resets its files' permissions.** A houses.csv that only its owner could read is readable by all after the next merge. The folder's own permissions are kept.
- **A tick to acknowledge and a box for free text are Comparable,** if they have the same label.
- **A label's `form="long"` text is passed over** if a plain one comes before it. "Length in feet" and "Length in metres" are then Comparable. This needs a form written by hand.

Gaps that README.md or NOTES.md names:
- **A house has 0 rooms if the question that counts them was hidden.** "How many rooms?" is only shown for a standing house, and is the repeating group's `jr:count`. The group has no condition of its own, so a collapsed house's `rooms_listed` is 0 and answered. Rule 9 reads as if it would be not_shown.
- **A mapping saved as plain CSV loses its Nepali, and is accepted.** I turned its Nepali into question marks, as saving in a Western code page does. `1_माटो` (mud) and `1_बाँस` (bamboo) both became `1_????`, and were tallied as one choice. The only sign is "Compare with care".
- **A unit that's inserted in a label isn't compared.** "Length in ${unit}" is Comparable when `unit` is calculated as feet in one version and metres in the next. Only `unit` itself calls for care.
- **Questions that were swapped without a new version aren't noticed,** though choices are. The mapping's label for `q1` says Length and the form's says Cost, and neither a draft nor a merge objects.
- **A `.zip`, or a submission named `c.xml.1`, is passed over** and isn't listed as left out.
