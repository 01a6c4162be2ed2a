# loadpath

Draws what rests on what in a bridge, as an SVG. It arranges the members from the deck to the ground, folds runs of identical undamaged spans into one with a count, shows which parts of the deck depend on each damaged member, and ranks the defects by that. It follows the routes that you list, and doesn't judge whether any of them is strong enough.

    stet build -o tmp/loadpath
    tmp/loadpath examples/viaduct.txt --out tmp/viaduct.svg
    tmp/loadpath examples/viaduct.txt --rank
    tmp/loadpath examples/viaduct.txt --only W10a --out tmp/W10a.svg

That example has two bearings with the same crack. One panel depends solely on the second. Another needs the first, since its beam needs both ends.

Without a file, it reads standard input, and without `--out`, it prints. It exits with 1 for a mistake in the list, with 2 for a wrong option, a list that can't be read, an `--only` that names no defect or an `--out` that isn't a picture, and with 3 if the picture can't be saved or the ranking can't be printed.

An option that's given twice is wrong, in either spelling and even with the same value. Then no list is read, and nothing is saved or printed on standard output.

`--out` replaces an ordinary file only if it's empty or begins with exactly `<svg`, and leaves any other untouched. Through a link, it judges the file that the link leads to. If the file can't be read to tell, it's kept, and the exit code is 3. A mistake in the list is reported first.

## The list

    # A line that starts with # is a comment.
    bridge Orchard Footbridge

    span 1
      panel D1 on G1
      beam G1 on B1 and B2
      bearing B1 on West
      bearing B2 on Middle
      pier West on ground
      pier Middle on ground

    span 2
      panel D2 on G2
      beam G2 on B3
      bearing B3 on Middle

    finding B2: cracked
    finding B3: cracked

- `bridge TITLE` is optional, and has to come before the first span.
- `span NAME` begins a span. List the spans in order along the bridge.
- `panel`, `beam`, `bearing` or `pier` lists a member of that span, and what it rests `on`: `ground`, or other members, in any span and of any kind. List a shared pier once, and list an abutment, a cap or a footing as a pier.
- `and` splits a member's supports into groups, and it needs one support from each. `beam G on W1 W2 and E` needs E, and either W1 or W2. Without `and` there's one group. `ground` may be in any group. No group may be empty, no support may appear twice on the line, and commas can't be mixed with `and`.
- A member's name is one word with no comma or colon, isn't `ground` or `and`, and is used once in the whole bridge. Capitals matter.
- Members of one kind are drawn from left to right as they're listed. For spans to fold, list them in the same order in each.
- `finding NAME: TEXT` makes that member a defect. It needs a line of its own, anywhere in the list, and its text runs to the end of that line. A member may have several. To switch one off, put `#` before it.

A finding that runs on from another line would be lost. So a line is a mistake if, anywhere but at its start, it holds the letters `finding`, white space, the name of any listed member and a colon, with or without white space before the colon. Capitals matter, and a comment starts after its leading `#` signs and spaces. `see finding Q: same crack` is refused, but `see finding Q, same crack` is drawn, and so is `see finding 12: same crack` if no member is named 12.

A list with a NUL byte anywhere, even in a comment, is refused as a copy that may be damaged. That's reported before any other mistake, unless the list isn't UTF-8.

**End each file that you join with a line break.** A span's or a member's line that runs on from another isn't always caught, and a finding that runs on from a bare `#` is switched off.

**Don't let mail or an editor wrap a finding.** One that's wrapped onto a line beginning with `span` or `#`, or with `bridge` before the first span, isn't always caught. Nor is one whose end reads as a member's line, such as `bearing sits on P`.

## The picture

A defect has a heavy frame and a number, and everything above it is shaded. Routes, and what's above a defect, ignore `and`. With some members taken away, a member is *held* if each of its groups has the ground, or a member that remains and is held. Its own findings don't count against it. For each defect below it, a member gets the first shade that fits:

| Shade | Meaning |
|-|-|
| Red | Solely dependent: every listed route to the ground passes through the defect. |
| Purple | Needs it: it isn't held with that defect alone taken away. |
| Orange | No way around all the defects: it isn't held with every defect taken away. |
| Yellow | Another listed route meets no defect, and it's held with them all taken away. |

In gray, they run from darkest to lightest. Only a yellow member has dashed lines down from it, and a member that has `and` has a `&` where its lines begin.

The numbers under a member's name are the defects that it's above, each in its own shade, and the member takes the worst of those. Below the diagram, each defect has an entry with its rank, its findings and the panels that depend on it. In a browser, point at a member or a fold to see each name and what it rests on, with any groups.

With Hebrew, Arabic or other right-to-left text, an entry's parts and the names in a list still stand from left to right. Each name or finding reads in its own direction, which is that of its first letter, and a name looks the same on its box as in its entry. `--rank` prints such text just as it's listed.

## The ranking

Defects rank by how many panels are red or purple for them, added together, most first. Ties go by orange panels, and then yellow. Defects that are still tied share a rank, as in 1, 1, 3, and come in order of number.

`--rank` prints the entries as text, in place of the picture:

    Rank 1, defect 2. Span 1, pier P: scour; spall
      Solely dependent (1 panel): A
      Needs it (2 panels): B, C
    Rank 2, defect 1. Span 1, deck panel A: rut
      No deck panel is above it.
    This shows listed routes only. It does not judge whether any route is strong enough.

`--rank --out FILE` saves the picture first, and prints no ranking if that fails. `--rank --out -` exits with 2.

## One defect's page

`--only NAME` shows just the defect of the member that has that name. It's never a defect's number, and capitals matter. Only that defect has a frame, a number and an entry, and only the members above it are shaded. Its number, its rank and their shades are the ones that the full picture gives it, so the other defects still count for orange and yellow, and their spans still don't fold.

Under the counts, a line says `Only defect 2 of 3 is shown.` Red and gold lines go by that defect, and a dashed line still meets no defect at all. A white member may be damaged or above other damage, and a gray line may lead to it, as the page says. With `--rank`, the same `Only` line comes first, and then the one entry.

If no member has that name, or it has no finding, the exit code is 2, and nothing is saved or printed on standard output. A mistake in the list is reported first.

## How far it's checked

**Proved,** for any bridge once its list has been read:
- **Shades.** A member has a mark for a defect exactly when one of its routes passes through it, and the mark's shade is the one that the table above gives. So a yellow member is held with every defect taken away, and has a route that meets none. A member's own shade is the worst of its marks. Adding `and` changes neither what's red nor what's shaded.
- **Numbers.** Just the members that have a finding are numbered, from 1, in the order of the list. A member has one mark for each defect that it's above, with that defect's number.
- **Ranks.** Each defect has one entry. It lists exactly the panels above that defect, once each, and each in its shade for that defect. The entries are in the order that "The ranking" gives, and each one's rank is one more than the number that outrank it.
- **One defect's page.** With `--only`, just that defect gets a number for its frame. Just the members above it are shaded, each with its one mark for that defect, and none is yellow unless it's held with every defect taken away. The one entry is that defect's. Its number and rank follow the rules above among all of the list's defects, as they do without `--only`.
- **Lines.** Each line stands for a listed connection, and what the key says of its color is true, on one defect's page too. Every listed connection has a line, unless it's between two spans of one fold. A dashed line only comes from a member that's held with every defect taken away, and never leads to one that's damaged or above a defect. A line from a fold is proved true for at least one of the fold's spans, and only tested for the others.
- **Folds.** Each span is drawn by itself or in exactly one fold. No folded member has a finding or is above one. Folded spans match member for member: in kind, in listed order, in standing on the ground, in what each rests on and carries, and in its `and` groups. A member of another span is matched by how many spans away it is, its kind and its place among that kind, as in "the last pier of the span before".
- **Counts.** The totals that the folds give for the heading are the number of spans listed, and the number of members of each kind.
- **Boxes.** Every member has a box, which is assigned to its own span's column, and ends higher on the page than the boxes that it rests on begin. A fold's box stands for the matching member of each of its spans.

Those proofs begin after the list is read, and stop before anything is drawn or printed. So the names on the boxes and spans, and that a line is drawn between the right two boxes, are only tested. The proofs don't show that a run finishes without a crash.

**Proved of reading:** a list with a NUL in it is refused. The message and its line are only tested.

**Proved of the command:** it changes a file only by saving the picture, and only after its check has found that the file may be replaced. That the check judges rightly is only tested.

**Checked on every run:** every member is in a listed span and rests on something, none of its groups is empty, and no route goes in a circle.

**Only tested:**
- Reading the list, including its groups. Which line is blamed is compared with a model that judges each line by itself, and its number with a count of LFs and CRs.
- That a finding is read or the list is refused when the line break before it is lost. That's tried after every line of generated lists, and the lines that are refused for it are compared with a model of the rule.
- That matching spans do fold, against plain models.
- Left-to-right positions, the paths that lines take, and that no box or line is drawn twice. That covers columns under their cap and an abutment's straight line, for a cap on up to three columns.
- That the lines at a fold's edges show the connections between its spans.
- That names fit their boxes, and that no section or text is cut off or runs into another. The width of text is an estimate, for Helvetica or Arial.
- Turning all this into the SVG's shapes, colors and words. On generated bridges, with and without folds and `--only`, the SVG is read back by its own key. Its counts, shades, numbers, signs, lines, ranks and lists of panels are compared with a model that walks every route and takes the defects away. The shades' grays are compared too.
- The order in which right-to-left text is shown, against a small model of how a browser lays it out.
- That the printed ranking and the picture agree, and the order of the panels in each. Both are made from the same entries, and on generated bridges their words are compared with each other and with the model.
- Finding the member that `--only` names, and the words of the `Only` line.
- That the check of `--out` keeps just the files that aren't pictures, for generated contents and through links. It's made just before the save, and doesn't see what another program writes after that.
- The command's files and exit codes. That includes refusing a repeated option. A script runs a list of 500,000 members, and text with a million characters that have no width.
