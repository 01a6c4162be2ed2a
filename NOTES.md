# Notes

## Open questions about the spec
None.

## Rules that must always hold
1. A part is marked solely dependent on a defect that's shown when all of its listed routes to the ground pass through that defect, and only then.
2. Everything above a defect that's shown is shaded, and nothing else is.
3. I'm shown a way around the damage only for a part that's still held with every defect taken away at once, shown or not. Such a part has a listed route that meets no finding.
4. Spans fold only when their members, connections and groups match, and a fold never hides a finding or a part that's above one, shown or not.
5. The folded counts add up to my full inventory.
6. Every member is drawn in its own span, above all that it rests on.
7. A list with a mistake or a NUL in it is refused, and never drawn or ranked as a guess.
8. A finding that I wrote for a listed member, and didn't switch off, is either drawn or the list is refused, even if the line break before it is lost. The exceptions are after a bare `#`, and the other members' findings when I ask for `--only` one.
9. `--out` never changes an ordinary file that has something other than a picture in it.
10. Adding `and` never changes what's red, or what's shaded at all.
11. A defect has the same number, rank and panels in the full picture, in the printed ranking and on its own page.
12. No option that I give is silently ignored.

## Other rules
- `--help` prints the usage and does nothing else. A repeated or unknown option is reported in its place, even one that comes after it.
- A wrong `--only` is reported before an `--out` that isn't a picture.
- The order of a member's groups, and of the supports in each, makes no difference to whether spans match.
- A fold shows one span's own lines, and the lines that join the fold to its neighbors. The lines between its spans repeat those, and aren't drawn.
- A list with no NUL is refused at its first mistake, with the line: an unknown or repeated name, a support that's named twice, a misplaced `and` or title, a member that rests on nothing or on itself, or a span with no members. The first is the one on the earliest line, and a circle of members counts at its earliest.
- In a list with no title, `bridge` alone on a line after the first span is reported as a misplaced title, and not as an empty one.
- A faulty line that may have been meant as a member, such as `girder G on P` or `pier cap G on P`, is blamed itself. Earlier lines aren't blamed for naming G, or any other word before its `on`, nor its span for being empty.
- A line that holds several run-on findings is refused with the first one's member. A name that only a faulty line lists doesn't count as a member's there, so the faulty line is the one blamed. A line whose only fault is a repeated support, an unknown one or a misplaced `and` still lists its member.
- A lone carriage return, a form feed or a word processor's soft line break ends a line too, so a finding's text can't go on past one. Messages count lines only by LF, CR LF and a lone CR, so several lines may share a number. If two of those have a mistake, either may be reported.
- A byte-order mark is ignored anywhere, so files from Windows can be joined into one list.
- Supports may be separated by commas as well as spaces, unless they have an `and`. A group with only a comma in it is empty.
- `ground` counts as a support, so it can be in only one group of a line.
- Below a span's first row of piers, members move under what they carry, and lines go straight down. They stay in their own span and in their listed order, so a cap at a span's edge has its columns packed against that edge. A span is widened to keep the room under an abutment free, but its line may still bend around a cap's four or more columns.
- The title, the spans' headings and the tooltips keep right-to-left text in its place too. The picture does that with Unicode's invisible isolates, which go only around such text, and come along if it's copied. Arabic digits count as such text, and Persian digits don't.
- A wrapped finding keeps its direction on every line. A direction control that's in the list reaches only to the end of its name or finding, or of the line that it's drawn on.
- `--rank` prints a control character as U+FFFD, so that a list can't send commands to a terminal.
- `--rank --out /dev/stdout` prints the picture and then the ranking.
- /dev/stdout and /dev/stderr are links, so rule 9 covers a file that the shell sends them to. `loadpath list -o /dev/stdout >> log` exits with 2 if log holds something other than a picture. With `-o -` or no `--out`, it prints.
- `--out` knows an empty file by its size, so it replaces one even if it can't be read.
