# loadpath

Draws what rests on what in a bridge, as an SVG. It arranges the members from the deck to the ground, folds runs of identical undamaged spans into one with a count, and shows which parts of the deck depend on each damaged member. It follows the routes that you list, and doesn't judge whether any of them is strong enough.

    stet build -o tmp/loadpath
    tmp/loadpath examples/viaduct.txt --out tmp/viaduct.svg

That example has two bearings with the same crack. One panel depends solely on the second, and none on the first.

Without a file, it reads standard input, and without `--out`, it prints. It exits with 1 for a mistake in the list, with 2 for a wrong option, a list that can't be read or an `--out` that isn't a picture, and with 3 if the picture can't be saved.

`--out` replaces an ordinary file only if it's empty or begins with exactly `<svg`, and leaves any other untouched. Through a link, it judges the file that the link leads to. If the file can't be read to tell, it's kept, and the exit code is 3. A mistake in the list is reported first.

## The list

    # A line that starts with # is a comment.
    bridge Orchard Footbridge

    span 1
      panel D1 on G1
      beam G1 on B1 B2
      bearing B1 on West
      bearing B2 on Middle
      pier West on ground
      pier Middle on ground

    span 2
      panel D2 on G2
      beam G2 on B3
      bearing B3 on Middle

    finding B2: cracked
    finding B3: cracked

- `bridge TITLE` is optional.
- `span NAME` begins a span. List the spans in order along the bridge.
- `panel`, `beam`, `bearing` or `pier` lists a member of that span, and what it rests `on`: `ground`, or other members, in any span and of any kind. List a shared pier once, and list an abutment, a cap or a footing as a pier.
- A member's name is one word with no comma or colon, and is used once in the whole bridge. Capitals matter.
- Members of one kind are drawn from left to right as they're listed. For spans to fold, list them in the same order in each.
- `finding NAME: TEXT` makes that member a defect. It needs a line of its own, anywhere in the list, and its text runs to the end of that line. A member may have several. To switch one off, put `#` before it.

A finding that runs on from another line would be lost. So a line is a mistake if, anywhere but at its start, it holds the letters `finding`, white space, the name of any listed member and a colon, with or without white space before the colon. Capitals matter, and a comment starts after its leading `#` signs and spaces. `see finding Q: same crack` is refused, but `see finding Q, same crack` is drawn, and so is `see finding 12: same crack` if no member is named 12.

**End each file that you join with a line break.** A span's or a member's line that runs on from another isn't always caught, and a finding that runs on from a bare `#` is switched off.

## The picture

A defect has a heavy frame and a number, and everything above it is shaded:

| Shade | Meaning |
|-|-|
| Red | Solely dependent: every listed route to the ground passes through the defect. |
| Orange | It has other listed routes, but each of them meets another defect. |
| Yellow | It has another listed route, which meets no defect. |

The numbers under a member's name are the defects that it's above, each in its own shade, and the member takes the worst of those. Below the diagram, each defect has its findings and the panels that depend on it. In a browser, point at a member or a fold to see each name and what it rests on.

## How far it's checked

**Proved,** for any bridge once its list has been read:
- **Shades.** A member is marked as above a defect exactly when one of its routes passes through it, and as solely dependent exactly when they all do. One that's above a defect gets the yellow mark exactly when it has a route that meets no defect. Its overall mark is the worst of its marks.
- **Numbers.** Just the members that have a finding are numbered, from 1, in the order of the list. A member has one mark for each defect that it's above, with that defect's number.
- **Panels under a defect.** They are exactly the panels above it, once each, and each with its mark for that defect.
- **Lines.** Each line is a listed connection, and what the key says of its tone is true of the routes that way. For a line from a fold, that's proved of at least one of its spans. A dashed line never ends at a member that's damaged or above a defect. Every listed connection has a line, unless it's between two spans of one fold.
- **Folds.** Each span is in exactly one fold. Spans that are folded together match member for member: in kind, in listed order, in standing on the ground, and in what each rests on and carries. Two connections match when their other ends are as many spans away, of one kind, and as far along among that kind, counting from the last in an earlier span. No folded member has a finding or is above one.
- **Counts.** The totals that the folds give for the heading are the number of spans listed, and the number of members of each kind.
- **Boxes.** Every member has a box, which is assigned to its own span's column, and ends higher on the page than the boxes that it rests on begin. A fold's box stands for the matching member of each of its spans.

Those proofs begin after the list is read, and stop at the marks, boxes, lines and lists that are handed to the drawing code. They don't show that a run finishes without a crash.

**Proved of the command:** the picture is saved only after the check of that `--out` has passed, and nothing else changes a file.

**Checked on every run:** every member is in a listed span and rests on something, and no route goes in a circle.

**Only tested:**
- Reading the list. Which line is blamed is compared with a model that judges each line by itself.
- That a finding is read or the list is refused when the line break before it is lost. That's tried after every line of generated lists, and the lines that are refused for it are compared with a model of the rule.
- That matching spans do fold, against plain models.
- Left-to-right positions, the paths that lines take, and that no box or line is drawn twice.
- That a line within a fold is true of each of its spans, and that the lines at its edges show the connections between them.
- That names fit their boxes, and that no section or text is cut off or runs into another. The width of text is an estimate, for Helvetica or Arial.
- Turning all this into the SVG's shapes, colors and words. On generated bridges, with and without folds, the SVG is read back by its own key. Its counts, shades, numbers, lines and lists of panels are compared with a model that walks every route.
- That the check of `--out` keeps just the files that aren't pictures, for generated contents and through links. It's made just before the save, and doesn't see what another program writes after that.
- The command's files and exit codes. A script runs a list of 500,000 members.
