# Reviews

## 2027-01-08, at 0c2da3f

Three bugs were found. Each was seen in the built page, in Chromium.

### Bugs, worst first

**1. Pasting turns "007" into a mention of entry 7.**

- Input: paste this list.

      Across
      1 Agent 007's drink (7) MARTINI
      7 Low note from satellite (4) MOON

- Right: the clue still reads "Agent 007's drink (7)", and has no arrow. No clue is numbered 007, and a
  pasted clue shouldn't lose characters.
- Seen: the list and the copy have "1 Agent 7's drink (7)", MOON "strands 1 other", and Copy gives no
  warning. After a shift up from 1, it's "Agent 8's drink". Likewise "the 0045" becomes "the 45" if
  there's an entry 45. And in a puzzle with the answer 007, `[007]` mentions entry 7 instead.

**2. An answer that's pasted after lengths in another style becomes part of the clue, so the copy
gives it away.**

- Input: paste this list, whose "4–4" has an en dash, and press Copy with With answers off.

      Across
      1 Rare event (8, 2 words) BLUE MOON
      2 Interval (4–4) HALF-TIME
      3 Low (3) MOO

- Right: the copy has no answers, or else those lines are refused. README.md says that a line "is
  refused if anything follows its lengths but an answer that fits them", and that it's the lengths
  which stay in the clue as words.
- Seen: the copy has "1 Rare event (8, 2 words) BLUE MOON", "2 Interval (4–4) HALF-TIME" and
  "3 Low (3)". The first two entries have no answer. Copy warns only of unlinked numbers, and not at
  all once those are marked as only numbers. "2 Interval (4–4) TEA", which doesn't fit, is accepted
  too. A test in importing.tests expects today's behavior.

**3. A linked plural prints as "acrosss" when its number is used both ways.**

- Input: in the sample, give COMB the clue `Home for 5s`, and press "Link it to HONEY". Or link
  `Home for 4s` to MOON, and then renumber BEE to 4 down.
- Right: something that could be printed, such as "5s across" or "5 acrosses", or else a warning.
  README.md offers to link plurals, and the list is meant to be ready to copy.
- Seen: "11 Home for 5 acrosss (4)", and "11 Home for 4 acrosss (4)". The second comes from
  renumbering another entry, with no question asked and no warning from Copy.

### For the owner to decide

These follow README.md, or it doesn't rule them out, but each could hurt a setter.

- **Should pasting drop the letter of "3D"?** If there's a 3 down and no 3 across, "3D film" becomes a
  mention and prints as "3 film". Only the whole words "across" and "down" are protected.
- **Should more ways to head a linked clue be read, or refused?** "1 & 5 Rare event (4,4)" with
  "5 See 1" becomes two entries in a false circle. "1 across, 5 down Rare event (4,4)" becomes an entry
  at 1 alone, whose clue begins "across, 5 down".
- **Should pasted square brackets and blanks stay as words?** "[Sigh] (4)" becomes a gap, and is copied
  as "_____ (4)". "_____ and cheese (8)" becomes a gap too, so it's unreachable. The page reports both
  gaps.
- **Should a first line that looks like a clue become the title?** "1 First clue (5)", with no Across
  above it and Down below it, does so without a word.
- **Should an en dash in an answer count as a hyphen?** HALF–TIME prints as (8), not (4-4).
- **Should Ctrl+Z undo a swap straight after it?** Swap leaves the focus in the number's field, where
  that key doesn't undo it. The toolbar's Undo does.
- **Should removing a place say that it drops a typed number?** With places 4, 16 and 17, type 30 over
  17 and remove 16. The field goes back to 17, and neither that nor Done says so.

### What was tried and held

- Sixty random puzzles of 2 to 45 entries were compared with a separate model, through moves, swaps,
  shifts, deletions, removed places, the unaided mark, Short references and Undo. In all 626 states, the
  copy, arrows, steps, circles and "holds up" counts agreed, and no slips overlapped. Each puzzle came
  back from its copy by pasting.
- Real keys and pointer: suggestions, accents and emoji, double clicks, dragging and cutting while
  zoomed, and leaving the editor with a changed place.
- Two tabs, full storage, reloading, and replacing work and getting it back. Files that were cut short,
  doubled or inconsistent were refused, and one from before linked entries opened.
- With 140 entries, pasting takes about 1.5 s and a keystroke 0.1 to 0.3 s. A single chain of 300 takes
  5 s and 3 s.

Touch and other browsers weren't tried.
