# loadpath

loadpath helps a bridge inspector to explain why one defect matters more than another. You list the deck panels, beams, bearings and piers, what each rests on, and your findings. It draws them from the deck to the ground as an SVG, shades all that depends on each damaged member, and ranks the defects by how much of the deck that is. It follows the routes that you list, and doesn't judge whether any of them is strong enough.

## A first bridge

The list in examples/footbridge.txt has two bearings with the same crack:

    # A line that starts with # is a comment.
    bridge Orchard Footbridge

    span 1
      panel D1 on G1
      panel D2 on G1
      beam G1 on B1 and B2
      bearing B1 on West
      bearing B2 on Middle
      pier West on ground
      pier Middle on ground

    span 2
      panel D3 on G2
      beam G2 on B3 B4 and East
      bearing B3 on Middle
      bearing B4 on Middle
      pier East on ground

    finding B2: cracked
    finding B3: cracked

From the project's folder, build the program, and have it save the picture and print the ranking:

    stet build -o tmp/loadpath
    tmp/loadpath examples/footbridge.txt --rank --out tmp/footbridge.svg

The second command prints this:

    Rank 1, defect 1. Span 1, bearing B2: cracked
      Needs it (2 panels): D1, D2
    Rank 2, defect 2. Span 2, bearing B3: cracked
      Another listed route meets no defect (1 panel): D3
    This shows listed routes only. It does not judge whether any route is strong enough.

B2 matters more. The `and` says that the beam G1 needs both of its bearings, so without B2, nothing holds up that end of it, or the panels D1 and D2. B3 has the sound bearing B4 beside it, so D3 has another way to the ground. Open tmp/footbridge.svg in a browser to see D1 and D2 in purple, and D3 in yellow.

For a longer bridge, whose matching spans are folded together, try examples/viaduct.txt.

## The list

- `bridge TITLE` is optional, and has to come before the first span.
- `span NAME` begins a span. List the spans in order along the bridge.
- `panel`, `beam`, `bearing` or `pier` lists a member of that span, and what it rests `on`: `ground`, or other members, in any span and of any kind. List a shared pier once, and list an abutment, a cap or a footing as a pier.
- `and` splits a member's supports into groups, and it needs one support from each. `beam G on W1 W2 and E` needs E, and either W1 or W2. Without `and` there's one group. `ground` may be in any group. No group may be empty, no support may appear twice on the line, and commas can't be mixed with `and`.
- A member's name is one word with no comma or colon, isn't `ground` or `and`, and is used once in the whole bridge. Capitals matter.
- Members of one kind are drawn from left to right as they're listed. For spans to fold, list them in the same order in each.
- `finding NAME: TEXT` makes that member a defect. It needs a line of its own, anywhere in the list, and its text runs to the end of that line. A member may have several. To switch one off, put `#` before it.

A finding that runs on from another line would be lost. So a line is a mistake if, anywhere but at its start, it holds the letters `finding`, white space, the name of any listed member and a colon, with or without white space before the colon. Capitals matter, and a comment starts after its leading `#` signs and spaces. `see finding Q: same crack` is refused, but `see finding Q, same crack` is drawn, and so is `see finding 12: same crack` if no member is named 12.

A list with a NUL byte anywhere, even in a comment, is refused as a copy that may be damaged. That's reported before any other mistake, unless the list isn't UTF-8.

**End each file that you join with a line break.** A span's or a member's line that runs on from another isn't always caught, and a finding that runs on from a bare `#` is switched off.

**Don't let mail or an editor wrap a finding.** One that's wrapped onto a line beginning with `span` or `#`, or with `bridge` before the first span, isn't always caught. Nor is one whose end reads as a member's line, such as `bearing sits on P`.

## The picture

A *route* goes down from a member to the ground, through things that rest on each other. A member is *above* a defect if one of its routes passes through it. Both ignore `and`. With some members taken away, a member is *held* if each of its groups has the ground, or a member that remains and is held. Its own findings don't count against it.

### Shades

A defect has a heavy frame and a number, and everything above it is shaded. For each defect below it, a member gets the first shade that fits:

| Shade | Meaning |
|-|-|
| Red | Solely dependent: every listed route to the ground passes through the defect. |
| Purple | Needs it: it isn't held with that defect alone taken away. |
| Orange | No way around all the defects: it isn't held with every defect taken away. |
| Yellow | Another listed route meets no defect, and it's held with them all taken away. |

In gray, they run from darkest to lightest. The numbers under a member's name are the defects that it's above, each in its own shade, and the member takes the worst of those.

### Lines

A line joins a member to each thing that it rests on. Its color says what the routes that go that way meet:

| Line | Meaning |
|-|-|
| Red | Every route this way meets a defect. |
| Gold | Some routes this way meet a defect, and some don't. |
| Dashed blue | No route this way meets a defect, and the member is yellow. This is its way around the damage. |
| Gray | No route this way meets a defect, and the member isn't yellow. |

A member that has `and` has a `&` where its lines begin.

### Folds

Neighboring spans fold into one column, with a count, when they match and none of their members has a finding or is above one. Spans match when they have as many members of each kind, and the first beam of one is in the same row as the first beam of the other and is connected like it, and so on. That covers what a member rests on, its groups and what it carries, so the end spans of a viaduct with shared piers are drawn by themselves. A member of another span is matched by how many spans away it is, its kind and its place among that kind, as in "the last pier of the span before".

### Entries and names

Below the diagram, each defect has an entry with its rank, its findings and the panels that depend on it. In a browser, point at a member or a fold to see each name and what it rests on, with any groups.

With Hebrew, Arabic or other right-to-left text, an entry's parts and the names in a list still stand from left to right. Each name or finding reads in its own direction, which is that of its first letter, and a name looks the same on its box as in its entry. `--rank` prints such text just as it's listed.

## The ranking

Defects rank by how many panels are red or purple for them, added together, most first. Ties go by orange panels, and then yellow. Defects that are still tied share a rank, as in 1, 1, 3, and come in order of number.

`--rank` prints the entries as text, in place of the picture. With `--out FILE` as well, it saves the picture first, and prints no ranking if that fails.

## One defect's page

    tmp/loadpath examples/footbridge.txt --only B2 --out tmp/B2.svg

`--only NAME` shows just the defect of the member that has that name. It's never a defect's number, and capitals matter. Only that defect has a frame, a number and an entry, and only the members above it are shaded. Its number, its rank and their shades are the ones that the full picture gives it, so the other defects still count for orange and yellow, and their spans still don't fold.

Under the counts, a line says which defect it is, as in `Only defect 1 of 2 is shown.` Red and gold lines go by that defect, a dashed line still meets no defect at all, and any other line is gray. So a gray line may lead to other damage, and a white member may be damaged or above other damage, as the page says. With `--rank`, the same `Only` line comes first, and then the one entry.

## Files and exit codes

Without a file, loadpath reads standard input, and without `--out`, it prints. `--help` lists the options.

`--out` replaces an ordinary file only if it's empty or begins with exactly `<svg`, and leaves any other untouched. Through a link, it judges the file that the link leads to. If the file can't be read to tell, it's kept.

| Exit code | Meaning |
|-|-|
| 1 | The list has a mistake. That's reported before a wrong `--only`, or an `--out` that can't be replaced. |
| 2 | An option is wrong, the list can't be read, `--only` names no member or one with no finding, or `--out` names a file that isn't a picture. |
| 3 | The picture can't be saved, the file that it would replace can't be read, or the ranking can't be printed. |

With 1 or 2, nothing is saved or printed on standard output. `--rank --out -` is wrong, and so is any option that's given twice, in either spelling and even with the same value. Then no list is read.

## How far it's checked

The main rules for shades, ranks, lines and folds are proved. The proofs begin after the list is read, and stop before anything is drawn or printed, so those steps are only tested. No proof shows that a run finishes without a crash.

### Proved

These hold for any bridge, once its list has been read:

- **Shades.** A member is shaded for just the defects that it's above, each as the table of shades says, and takes the worst. Adding `and` changes neither what's red nor what's shaded.
- **Numbers.** Just the members that have a finding are numbered, from 1, in the order of the list.
- **Ranks.** Each defect has one entry, with just the panels above it, each in its shade. The entries' order and ranks are as "The ranking" says.
- **One defect's page.** Just that defect has a number and an entry, and just the members above it are shaded. Its number, its rank and their shades follow the rules above.
- **Lines.** Each line stands for a listed connection, and is of the right kind for its routes, on one defect's page too. For a line from a fold, that's proved for at least one of the fold's spans. Every connection has a line, unless it's between two spans of one fold.
- **Folds.** Each span is drawn by itself or in one fold. Folded spans match, and none of their members has a finding or is above one. The folds' counts add up to the spans and members that were listed.
- **Boxes.** Every member has a box, which is assigned to its own span's column, and is higher on the page than the boxes that it rests on.

It's also proved that a list with a NUL in it is refused, and that the command changes a file only after the check of `--out` has allowed it.

### Checked on every run

Every member is in a listed span and rests on something, none of its groups is empty, and no route goes in a circle.

### Only tested

- **Reading the list.** Tests cover its groups, its messages and the lines that they blame, and that a finding isn't dropped when the line break before it is lost.
- **Folding.** It's only tested that matching spans do fold, and that a fold's lines are true of all its spans and show the connections between them.
- **Placing.** Tests cover left-to-right positions, the paths of lines, and that nothing is drawn twice, cut off or run together. They try columns under their cap for up to three columns. The width of text is an estimate, for Helvetica or Arial.
- **The SVG and the printed ranking.** Their names, words, colors and shapes are only tested. So are the order of their panels, and that each line is drawn between the right two boxes. For generated bridges, both are read back and compared with each other, and with a slow model that walks every route.
- **Right-to-left text.** Its order is compared with a small model of a browser.
- **The command.** Tests cover its options and exit codes, finding the member that `--only` names, what's saved, and that the check of `--out` judges rightly. That check is made just before the save, and doesn't see what another program writes after it.
- **Large lists.** A script runs one of 500,000 members, and text with a million characters that have no width.
