# Codebook

## Which answers can be compared

| Column | Asked in | Verdict |
|-|-|-|
| houses.owner | house:1, house:2, house:3 | Comparable |
| houses.wall | house:1, house:2, house:3 | Compare only after grouping choices |
| houses.roof | house:1, house:2, house:3 | Comparable |
| houses.damage | house:1, house:2 | Comparable |
| houses.grant | house:2, house:3 | Comparable |
| houses.amount | house:3 | Only one version asked it |
| rooms.area | house:1, house:2, house:3 | Compare with care |
| rooms.damage | house:3 | Only one version asked it |

## How to read the tables

Rows of both tables begin with submission_id, form_version, source_file. Join them on submission_id.
In rooms.csv, room_position is where the room is in its submission.
In houses.csv, rooms_listed is the number of its rows in rooms.csv.

Each question has a column for its value, and one ending in __status that says what the
value, or its absence, means. Several choices have spaces between them.

| Status | Meaning |
|-|-|
| answered | It was answered, and the value is the answer. |
| split | It was answered with a choice that other versions divide. The value has every choice that it could be, with \| between them, and must not be counted as any one of them. |
| unanswered | It was in the form, and was left blank. |
| not_shown | It was in the form under a condition, and the phone left it out, as it does when earlier answers rule a question out. |
| unasked | This version of the form didn't have the question. |
| invalid | The answer isn't one of this version's choices. It is in problems.csv. |

## houses.owner

**Comparable.**

| Version | answered | split | unanswered | not_shown | unasked | invalid |
|-|-|-|-|-|-|-|
| house:1 | 2 | 0 | 0 | 0 | 0 | 0 |
| house:2 | 1 | 0 | 0 | 0 | 0 | 0 |
| house:3 | 2 | 0 | 0 | 0 | 0 | 0 |

- house:1, owner: "Name of the owner" (text)
- house:2, owner_name: "Name of the owner" (text)
- house:3, owner_name: "Name of the owner" (text)

## houses.wall

**Compare only after grouping choices.**

- A choice in one version is several in another.
- Count these together: stone_cement, stone_mud.
- These can be compared with each other as they are: house:2, house:3.

| Version | answered | split | unanswered | not_shown | unasked | invalid |
|-|-|-|-|-|-|-|
| house:1 | 1 | 1 | 0 | 0 | 0 | 0 |
| house:2 | 1 | 0 | 0 | 0 | 0 | 0 |
| house:3 | 2 | 0 | 0 | 0 | 0 | 0 |

- house:1, wall: "Wall material" (one choice)
  - stone "Stone" was split, and could be stone_mud or stone_cement
  - brick "Brick"
- house:2, wall: "Wall material" (one choice)
  - stone_mud "Stone with mud"
  - stone_cement "Stone with cement"
  - brick "Brick"
- house:3, structure/wall: "Wall material" (one choice)
  - stone_mud "Stone with mud"
  - stone_cement "Stone with cement"
  - brick "Brick"

## houses.roof

**Comparable.**

| Version | answered | split | unanswered | not_shown | unasked | invalid |
|-|-|-|-|-|-|-|
| house:1 | 1 | 0 | 1 | 0 | 0 | 0 |
| house:2 | 1 | 0 | 0 | 0 | 0 | 0 |
| house:3 | 2 | 0 | 0 | 0 | 0 | 0 |

- house:1, roof: "Roof material" (one choice)
  - cgi "CGI sheet"
  - thatch "Thatch"
- house:2, roof: "Roof material" (one choice)
  - cgi "CGI sheet"
  - thatch "Thatch"
- house:3, structure/roof: "Roof material" (one choice)
  - 1 "CGI sheet" is written as cgi
  - 2 "Thatch" is written as thatch

## houses.damage

**Comparable.**

- Unasked in house:3. Leave those rows out of any rate.
- See also rooms.damage, but an answer about a house and one about a room can't be compared.

| Version | answered | split | unanswered | not_shown | unasked | invalid |
|-|-|-|-|-|-|-|
| house:1 | 2 | 0 | 0 | 0 | 0 | 0 |
| house:2 | 1 | 0 | 0 | 0 | 0 | 0 |
| house:3 | 0 | 0 | 0 | 0 | 2 | 0 |

- house:1, damage: "Damage" (one choice)
  - minor "Minor"
  - major "Major"
- house:2, damage: "Damage" (one choice)
  - minor "Minor"
  - major "Major"

## houses.grant

**Comparable.**

- Unasked in house:1. Leave those rows out of any rate.

| Version | answered | split | unanswered | not_shown | unasked | invalid |
|-|-|-|-|-|-|-|
| house:1 | 0 | 0 | 0 | 0 | 2 | 0 |
| house:2 | 0 | 0 | 1 | 0 | 0 | 0 |
| house:3 | 2 | 0 | 0 | 0 | 0 | 0 |

- house:2, grant: "Has a grant been paid?" (one choice)
  - yes "Yes"
  - no "No"
- house:3, grant: "Has a grant been paid?" (one choice)
  - yes "Yes"
  - no "No"

## houses.amount

**Only one version asked it.**

- Unasked in house:1, house:2. Leave those rows out of any rate.

| Version | answered | split | unanswered | not_shown | unasked | invalid |
|-|-|-|-|-|-|-|
| house:1 | 0 | 0 | 0 | 0 | 2 | 0 |
| house:2 | 0 | 0 | 0 | 0 | 1 | 0 |
| house:3 | 1 | 0 | 0 | 1 | 0 | 0 |

- house:3, amount: "Amount paid (NPR)" (a number)
  - Shown if /data/grant = 'yes'

## rooms.area

**Compare with care.**

- Some versions had space for only certain rooms, so they may have missed others.
- These can be compared with each other as they are: house:2, house:3.

| Version | answered | split | unanswered | not_shown | unasked | invalid |
|-|-|-|-|-|-|-|
| house:1 | 3 | 0 | 0 | 0 | 0 | 0 |
| house:2 | 1 | 0 | 1 | 0 | 0 | 0 |
| house:3 | 1 | 0 | 0 | 0 | 0 | 0 |

- house:1, room1_area, for the room room1: "Floor area (m²)" (a number)
  - Note: Surveyors listed the two largest rooms.
- house:1, room2_area, for the room room2: "Floor area (m²)" (a number)
- house:2, room/area: "Floor area (m²)" (a number)
- house:3, room/area: "Floor area (m²)" (a number)

## rooms.damage

**Only one version asked it.**

- Unasked in house:1, house:2. Leave those rows out of any rate.
- See also houses.damage, but an answer about a house and one about a room can't be compared.

| Version | answered | split | unanswered | not_shown | unasked | invalid |
|-|-|-|-|-|-|-|
| house:1 | 0 | 0 | 0 | 0 | 3 | 0 |
| house:2 | 0 | 0 | 0 | 0 | 2 | 0 |
| house:3 | 1 | 0 | 0 | 0 | 0 | 0 |

- house:3, room/damage: "Damage" (one choice)
  - minor "Minor"
  - major "Major"
