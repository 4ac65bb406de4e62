# Reviews

## 2027-01-07, of ee429df

I read all of the code, and ran the built program on about 30 small surveys and a few large ones. They had odd codes, labels and file names, phone numbers and formulas, copies and edits, files that were cut short or joined, links and pipes, one folder inside another, mappings with blank lines and extra columns, four drafts or merges at once, a full disk, 200,000 rooms in a house, lists of 36,000 items, and up to 50 versions. I found nothing wrong in `--blank-is-none` itself.

### Bugs, worst first

**1. A translated choice whose code has a `)` loses its label, so a changed choice is called Comparable.**
- Input: two versions of a question `age`, with items such as `<item><label ref="jr:itext('/data/age/new_(a):label')"/><value>new_(a)</value></item>`. The itext entry `/data/age/new_(a):label` says "Under 5 years" in version 1, and "Under 20 years" in version 2. `old_(b)` changes to match. Draft, merge and tally.
- Right: the draft flags both choices as reworded, and the verdict is "Compare with care" (rules 5 and 6). That's what happens with the codes `new_a` and `old_b`.
- Seen: the draft has blank labels and 0 rows to review. The codebook says "Comparable", and shows `new_(a) ""`. The tally gives no warning. With `(a)` Mud and `(b)` Brick swapped in version 2, a mud house and a brick house are tallied as 100% `(a)`, against rule 7. Every exit code is 0.

**2. A house is counted twice, unreported, if a server gave one of its two copies an id.**
- Input: a submission with no instanceID, from the phone and from a server's export. phone/1.xml is `<data id="house" version="1"><owner>Ram</owner></data>`, and server/1.xml is the same with `instanceID="uuid:9" submissionDate="2016-01-01"` on its root.
- Right: the pair is reported and the exit code is 1, since no submission is counted twice unnoticed (rule 4). That's what happens if the server's copy has only the date.
- Seen: two houses, `file:phone/1.xml` and `uuid:9`, an empty problems.csv and exit code 0.

**3. Many versions with a long list take minutes.**
- Input: 50 versions, as when a form gets a new one each time that it's deployed. Each has the same list of 4,000 villages, a wall question and one submission.
- Right: seconds. The draft takes 6 s, and `tally --column houses.wall` takes 2 s.
- Seen: the merge of those 50 houses takes 128 s, and that tally with `--by houses.village` takes 139 s. The merge takes 17 s with 25 versions, and 0.6 s with 5. With no long list, 40 versions that each ask 10 questions about 10 named rooms take 54 s, on a busy machine.

**4. A question gets another list's choices if both lists are in one instance.** This needs a form written by hand.
- Input: `<instance id="c"><root><wall><name>mud</name>…</wall><roof><name>cgi</name>…</roof></root></instance>`, and a wall question whose itemset is `instance('c')/root/wall`. One house answers `mud`, and another `cgi`.
- Right: mud is the only choice, so `cgi` is invalid and reported, and the tally has no line for it.
- Seen: `cgi` is drafted as a wall and is answered. The tally gives it 50%, with exit code 0.

### For the owner to decide

I saw each of these. They may be meant, but could hurt. Unless it says otherwise, there's no warning and the exit code is 0.

Not in README.md or NOTES.md:
- **A second `--submissions` replaces the first.** With three houses in `a` and one in `b`, `--submissions a --submissions b` writes one house and says "left out 0 files". A second `--column` is refused.
- **An edit ends a conflict.** Ram's and Sita's houses share `uuid:a`, and are reported. Once an edit of Ram's arrives, both are listed as replaced, and Sita's house is gone with nothing needing attention. NOTES.md has a rule for each half, and doesn't say which wins.
- **A list that moves to an attached file is tallied twice.** Version 1's `1` Barpak is drafted as `1_barpak`, and version 2's stays `1`, with nothing to review. When half of each version's houses are in Barpak, `1_barpak` has a low and a high of 25.0. The tally does say "Compare with care".
- **A copy whose instanceID a server moved from `meta` to the root is a conflict** with the phone's, though the answers are the same. Both are left out, with exit code 1.
- **Edits to an earlier merge's houses.csv are lost** when the merge is run again.

Gaps that README.md or NOTES.md names:
- **Renumbered follow-ups are mixed.** Wall and Roof swap `q1` and `q2`, and each has a "Specify other". The draft follows and flags the two questions, but not their follow-ups. `q1_other` then has walls from one version and roofs from the other, and is Comparable.
- **A unit that changes in a note,** from "Measure in feet" to "Measure in metres", leaves the length Comparable.
- **A shared code is one line of a tally.** Barpak and Jiri are both `1`, which gets 100%, and `--by` puts them in one group.
- **A choice that a filter hid is a `no`.** Slate is only offered in the hills, and the one hill house has it. With a house in the plains, its share is 50%.
- **`--blank-is-none` leaves out a named room that has no other answer.** If room 1 is damp and nothing was ticked for room 2, damp is 100%. Rule 13 reads as if it would be 50%.
- **`--blank-is-none` counts a missing list as none** even if its condition held, as when the list was added without a new version.
- **A split `--by` answer isn't in the bounds.** Three older stone houses had major damage, and the one `stone_mud` house didn't. For `stone_mud`, major's high is 0.0, and the truth could be 75%. The tally does warn of the split.
- **A house that was edited twice is two houses** if the middle file is missing and there's no `rootUuid`.
- **A default makes a named room exist,** and a house whose surveyor could add rooms and added none is not_shown.
- **Masonry mapped to `stone` alone is accepted,** though the next version has Stone and Brick.
