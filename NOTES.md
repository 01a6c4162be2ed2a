# Notes

## Open questions about the spec
- **Should `--out /dev/stdout` print when the shell sends that to a file with other things in it?** Standard output is to work as before, but rule 9 forbids changing such a file, and /dev/stdout is a link to it. Here rule 9 wins, so `loadpath list -o /dev/stdout >> log` exits with 2, and likewise for /dev/stderr. With `-o -` or no `--out`, it prints.

## Rules that must always hold
1. A part is marked solely dependent on a defect when all of its listed routes to the ground pass through that defect, and only then.
2. Everything above a defect is shaded, and nothing else is.
3. I'm never shown a way around the damage unless there is a listed route that meets no finding.
4. Spans fold only when their members and connections match, and a fold never hides a finding or a shaded part.
5. The folded counts add up to my full inventory.
6. Every member is drawn in its own span, above all that it rests on.
7. A list with a mistake in it is refused, and never drawn as a guess.
8. A finding that I wrote for a listed member, and didn't switch off, is either drawn or the list is refused, even if the line break before it is lost. The one exception is after a bare `#`.
9. `--out` never changes an ordinary file that has something other than a picture in it.

## Other rules
- A part whose other routes all meet a defect gets the third shade, as a beam on two cracked bearings does. "Another route" alone would sound like good news.
- A span that's above a neighbor's defect is drawn by itself, even if it has no finding of its own.
- Only neighboring spans fold, so that the picture keeps the bridge's order.
- Two spans match when they have as many members of each kind, and the first beam of one is connected like the first beam of the other, and so on. That covers what a member carries as well as what it rests on, so the end spans of a viaduct with shared piers are drawn by themselves. Spans whose members are listed in different orders don't match.
- A connection to another span matches by how many spans away it is. So spans under one continuous beam, or on one common footing, don't fold.
- Matching members have to be in the same row. So a chain of spans that each hang on the one before doesn't fold, and is drawn as a staircase.
- A fold shows one span's own lines, and the lines that join the fold to its neighbors. The lines between its spans repeat those, and aren't drawn.
- A damaged member isn't shaded for its own finding, only for defects below it.
- Defects are numbered in the order that their members are listed. The number isn't a rank.
- A list is refused at its first mistake, with the line: an unknown or repeated name, a support that's named twice, a member that rests on nothing or on itself, or a span with no members. The first is the one on the earliest line, and a circle of members counts at its earliest.
- A faulty line that may have been meant as a member, such as `girder G on P` or `pier cap G on P`, is blamed itself. Earlier lines aren't blamed for naming G, or any other word before its `on`, nor its span for being empty.
- A line that holds several run-on findings is refused with the first one's member. A name that only a faulty line lists doesn't count as a member's there, so the faulty line is the one blamed.
- A lone carriage return, a form feed or a word processor's soft line break ends a line too, so a finding's text can't go on past one.
- A byte-order mark is ignored anywhere, so files from Windows can be joined into one list.
- Supports may be separated by commas as well as spaces.
- `--out` knows an empty file by its size, so it replaces one even if it can't be read.
