# Reviews

## 2027-01-09, a second look (25da2b2)
**No bug was found.** This review looked where the one below didn't, and that one's three questions are still open.

What was tried, all on the built program:
- 4,000 generated bridges with supports up to three spans away, of which 2,461 had folds. A new model agreed on just which spans fold, on each box's names, and on the two boxes that each line joins, including at a fold's edges.
- Those bridges, and 12,000 copies with lines and words changed at random, against a build from before `--only` (80cb4d0). Pictures, refusals and exit codes were the same byte for byte, as were the 4,000 rankings. Nothing crashed.
- A save that fails partway, which kept the old picture and printed no ranking. Also 80 saves to one file at once, a private file, a hard link to the list, pipes, full or closed output, long or non-UTF-8 file names, and options in other orders and forms.
- Text as Chromium measures it, in five pictures with capitals, Russian, Hebrew, symbols and 26 defects. None left its box or the page, or ran into other text.
- A causeway of 2,200 spans with seven beams each took 0.2 s. Ranking 2,000 defects under continuous beams of 1,000 spans took 2.4 s and 1.5 GB.

### For the owner to decide
Each exits with 0 and gives no warning. The first two follow README.md's rules, so they don't count as bugs.

1. **A run-on finding with a slip in it is lost, and a panel can look safer than it is.**

       span 1
       panel D on P Q
       pier P on ground
       pier Q on ground
       finding P: scour. Finding Q: crack

   Q isn't a defect, and D is yellow: `Another listed route meets no defect`. With both findings it's orange. `finding P: scourfinding q: crack` does the same. On a line of its own, either slip is refused. Should the check for run-on findings ignore capitals?
2. **A finding that's wrapped onto a line that begins with `span` or `bridge` changes the bridge.** Mail or an editor may wrap it so:

       span 1
       panel D on P Q
       pier P on ground
       finding P: crack on the side facing
       span 2, 3 mm wide
       pier Q on ground

   The finding loses its end, the heading counts 2 spans, and Q is in a span named `2, 3 mm wide`. In a list with no title, `finding P: scour under the` and then `bridge has exposed the piles` gives the title `has exposed the piles`. Should README.md warn of it?
3. **A Hebrew name is drawn far from its kind, if its finding is in Hebrew too.** They're laid out as one run from right to left, so `finding ז1: ראו תמונה 12` reads `bearing 12` at the left, with the name at the far right. No text is lost. Does it matter for your reports?
4. **A long run of NUL bytes in a finding is slow to draw.** A copy that was cut short and filled with zeros could have one. 4 KB took 0.01 s, 64 KB took 2.7 s and 256 KB took 45 s, though `--rank` answers at once. It isn't counted as a bug, since the cut has to fall inside a finding, with hundreds of kilobytes still to come. Should a list with a NUL in it be refused?

## 2027-01-09, after `--only` was added (da9eeaf)
**No bug was found.**

What was tried, all on the built program:
- 6,000 generated bridges, of which 1,051 had folds, in full and with `--only`. The ranking and the SVG's shades, numbers, frames, signs and lines agreed with a model that was written for this review. No boxes overlapped, and no line passed behind one. Three pictures were also looked at in a browser.
- Odd text: markup, control characters, Unicode spaces, UTF-16, Cyrillic and Arabic, and members named `on`, `finding`, `#1` or `--help`. Also remarks that look like findings, the same list twice, joined lists, a list cut short, and the picture piped back in.
- `--out` through links and descriptors, onto the list itself, onto a folder, and onto a file that was written while the list was being read. No file was lost that didn't begin with `<svg`.
- Large shapes: 50,000 panels on one pier, 50,000 damaged piles under one cap, a circle of 100,000 members, and megabytes of findings. Each took under a second. 1,000 spans on one continuous beam, with a defect in each, took 2 s and made a 350 MB picture.

### For the owner to decide
README.md names each of these gaps, so none counts as a bug. Each exits with 0 and gives no warning.

1. **A lost line break can drop a panel and change the ranks.** This is what joining two files gives, if the first has no line break at its end:

       span 1
       panel D on P
       panel F on P
       panel G on Q
       pier P on ground
       pier Q on ground
       finding Q: spall
       finding P: scourpanel E on Q

   E is left out, and Q gets rank 2 with one panel. With the break, it shares rank 1 with two. Likewise, `finding P: scourspan 2` puts all of span 2's members in span 1. Should such lines be refused, as a run-on finding is?
2. **A row of `#` signs can switch off the next file's first finding.** If one file ends in `##########` with no line break, and the next is `finding P: scour`, the answer is `No findings are listed.` Should a finding after a long row of them be refused?
3. **`--out` replaces any file that begins with `<svg`.** That includes another program's drawing, or a page that was marked up by hand, and there's no way to get it back. Is that wanted?
