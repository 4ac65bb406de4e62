# Notes

## Open questions
- SPEC.md doesn't say who decides that a choice was split. A form can't say so, so the mapping does.

## Rules that must always hold
1. A question that a version of the form didn't have is marked unasked, and never as a skipped answer. A question that it did have is never marked unasked.
2. An old choice that was later split is never counted as just one of its successors.
3. Every room is written once, and names the submission that it came from, which is in the table of houses.
4. No submission disappears or is counted twice: each file is either a house or is listed with the reason why not.
5. What staff have corrected in the mapping is never overwritten, and no guess is used until they have checked it.
6. The codebook never calls answers comparable if their versions asked for different things.
