# Reviews

## 2027-01-09, after `--only` was added (da9eeaf)
**No bug was found.**

What was tried, all on the built program:
- 6,000 generated bridges, of which 1,051 had folds, in full and with `--only`. The ranking and the SVG's shades, numbers, frames, signs and lines agreed with a model that was written for this review. No boxes overlapped, and no line passed behind one. Three pictures were also looked at in a browser.
- Odd text: markup, control characters, Unicode spaces, UTF-16, Cyrillic and Arabic, and members named `on`, `finding`, `#1` or `--help`. Also remarks that look like findings, the same list twice, joined lists, a list cut short, and the picture piped back in.
- `--out` through links and descriptors, onto the list itself, onto a folder, and onto a file that was written while the list was being read. No file was lost that didn't begin with `<svg`.
- Large shapes: 50,000 panels on one pier, 50,000 damaged piles under one cap, a circle of 100,000 members, and megabytes of findings. Each took under a second. 1,000 spans on one continuous beam, with a defect in each, took 2 s and made a 350 MB picture.

### For the owner to decide
README.md names each of these gaps, so none counts as a bug. Each exits with 0 and gives no warning.

1. **A lost line break can drop a panel and change the ranks.** This is what joining two files gives, if the first has no line break at its end:

       span 1
       panel D on P
       panel F on P
       panel G on Q
       pier P on ground
       pier Q on ground
       finding Q: spall
       finding P: scourpanel E on Q

   E is left out, and Q gets rank 2 with one panel. With the break, it shares rank 1 with two. Likewise, `finding P: scourspan 2` puts all of span 2's members in span 1. Should such lines be refused, as a run-on finding is?
2. **A row of `#` signs can switch off the next file's first finding.** If one file ends in `##########` with no line break, and the next is `finding P: scour`, the answer is `No findings are listed.` Should a finding after a long row of them be refused?
3. **`--out` replaces any file that begins with `<svg`.** That includes another program's drawing, or a page that was marked up by hand, and there's no way to get it back. Is that wanted?
