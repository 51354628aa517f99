# Reviews

Each describes the page as it was then. Bugs 1 to 6 have since been fixed, and README.md gives what
remains under Limits.

## 2027-01-08, at 0c2da3f

Three bugs were found. Each was seen in the built page, in Chromium.

### Bugs, worst first

**1. Pasting turns "007" into a mention of entry 7.**

- Input: paste this list.

      Across
      1 Agent 007's drink (7) MARTINI
      7 Low note from satellite (4) MOON

- Right: the clue still reads "Agent 007's drink (7)", and has no arrow. No clue is numbered 007, and a
  pasted clue shouldn't lose characters.
- Seen: the list and the copy have "1 Agent 7's drink (7)", MOON "strands 1 other", and Copy gives no
  warning. After a shift up from 1, it's "Agent 8's drink". Likewise "the 0045" becomes "the 45" if
  there's an entry 45. And in a puzzle with the answer 007, `[007]` mentions entry 7 instead.

**2. An answer that's pasted after lengths in another style becomes part of the clue, so the copy
gives it away.**

- Input: paste this list, whose "4–4" has an en dash, and press Copy with With answers off.

      Across
      1 Rare event (8, 2 words) BLUE MOON
      2 Interval (4–4) HALF-TIME
      3 Low (3) MOO

- Right: the copy has no answers, or else those lines are refused. README.md says that a line "is
  refused if anything follows its lengths but an answer that fits them", and that it's the lengths
  which stay in the clue as words.
- Seen: the copy has "1 Rare event (8, 2 words) BLUE MOON", "2 Interval (4–4) HALF-TIME" and
  "3 Low (3)". The first two entries have no answer. Copy warns only of unlinked numbers, and not at
  all once those are marked as only numbers. "2 Interval (4–4) TEA", which doesn't fit, is accepted
  too. A test in importing.tests expects today's behavior.

**3. A linked plural prints as "acrosss" when its number is used both ways.**

- Input: in the sample, give COMB the clue `Home for 5s`, and press "Link it to HONEY". Or link
  `Home for 4s` to MOON, and then renumber BEE to 4 down.
- Right: something that could be printed, such as "5s across" or "5 acrosses", or else a warning.
  README.md offers to link plurals, and the list is meant to be ready to copy.
- Seen: "11 Home for 5 acrosss (4)", and "11 Home for 4 acrosss (4)". The second comes from
  renumbering another entry, with no question asked and no warning from Copy.

### For the owner to decide

These follow README.md, or it doesn't rule them out, but each could hurt a setter.

- **Should pasting drop the letter of "3D"?** If there's a 3 down and no 3 across, "3D film" becomes a
  mention and prints as "3 film". Only the whole words "across" and "down" are protected.
- **Should more ways to head a linked clue be read, or refused?** "1 & 5 Rare event (4,4)" with
  "5 See 1" becomes two entries in a false circle. "1 across, 5 down Rare event (4,4)" becomes an entry
  at 1 alone, whose clue begins "across, 5 down".
- **Should pasted square brackets and blanks stay as words?** "[Sigh] (4)" becomes a gap, and is copied
  as "_____ (4)". "_____ and cheese (8)" becomes a gap too, so it's unreachable. The page reports both
  gaps.
- **Should a first line that looks like a clue become the title?** "1 First clue (5)", with no Across
  above it and Down below it, does so without a word.
- **Should an en dash in an answer count as a hyphen?** HALF–TIME prints as (8), not (4-4).
- **Should Ctrl+Z undo a swap straight after it?** Swap leaves the focus in the number's field, where
  that key doesn't undo it. The toolbar's Undo does.
- **Should removing a place say that it drops a typed number?** With places 4, 16 and 17, type 30 over
  17 and remove 16. The field goes back to 17, and neither that nor Done says so.

### What was tried and held

- Sixty random puzzles of 2 to 45 entries were compared with a separate model, through moves, swaps,
  shifts, deletions, removed places, the unaided mark, Short references and Undo. In all 626 states, the
  copy, arrows, steps, circles and "holds up" counts agreed, and no slips overlapped. Each puzzle came
  back from its copy by pasting.
- Real keys and pointer: suggestions, accents and emoji, double clicks, dragging and cutting while
  zoomed, and leaving the editor with a changed place.
- Two tabs, full storage, reloading, and replacing work and getting it back. Files that were cut short,
  doubled or inconsistent were refused, and one from before linked entries opened.
- With 140 entries, pasting takes about 1.5 s and a keystroke 0.1 to 0.3 s. A single chain of 300 takes
  5 s and 3 s.

Touch and other browsers weren't tried.

## 2027-01-08, at 4ba1f9b

A second look at the same code, where the review above didn't go. Four more bugs were found, each in the
built page in Chromium, with real key and touch events. Each starts from the sample.

### Bugs, worst first

**4. Ctrl+Z after a renumbering brings a deleted mention back as a mention of another entry.**

- Input: open DRONE, whose clue is `Doctor one idle [3d]`, meaning BEE. Select the `[3d]` and press
  Backspace. Shift numbers up from 1, click in the clue, and press Ctrl+Z.
- Right: the shift is undone, or else the mention comes back as BEE, now 4 down. SPEC.md says that a
  reference follows its entry through any renumbering. The toolbar's Undo, pressed twice, gets it right.
- Seen: the shift stays, and the line is "10 Doctor one idle 3 (5)". That 3 is now CANTER, so DRONE has
  an arrow from CANTER and no way in. Copy gives no warning.
- Likewise, delete the `[3d]`, type 3 as DRONE's number, press Enter to swap with BEE, and press Ctrl+Z.
  The swap stays, and DRONE now mentions itself.

**5. Ctrl+Z in a field can garble an answer, or wipe earlier work in another field.**

- Input A: open MOON. In Answer, select all, press Backspace, type "star" in lower case, and press Enter.
  Then press Ctrl+Z.
- Input B: start a blank puzzle, and type the title "Spring Special". Add an entry, type its answer and
  clue, and press Done. Press Add entry again, and then Ctrl+Z twice.
- Input C: open MOON, and type " at night" after its clue. Type 5 as its number, press Enter to swap, and
  press Ctrl+Z.
- Right: README.md says that Ctrl+Z undoes. So A gives MOON, B takes the new entry away first, and C
  takes back the swap. Even doing nothing would leave her work alone.
- Seen: in A, the answer becomes STARMOON, which it never was, and the clue ends "(8)". In B, both entries
  stay, and the title becomes "S" and then empty, as it still is after a reload. In C, the swap stays and
  " at night" goes. So the question above about Ctrl+Z after a swap understates the harm.

**6. Pasting drops a mention in parentheses that matches the lengths, even from the page's own copy.**

- Input: give COMB the clue `Like its neighbour ([moon])`. Copy with answers, which gives
  "11 Like its neighbour (4) (4) COMB", and paste that list back.
- Right: the same line, and 17 arrows. README.md says that pasting links each number that fits just one
  place, and this line's lengths are its second "(4)".
- Seen: "11 Like its neighbour (4)", and 16 arrows. COMB is now a way in. The 4 isn't pointed out, and
  Copy gives no warning.

**7. A pinch doesn't zoom if a finger lands on an arrow, or on a pen that isn't showing.**

- Input: with touch, at 390 by 800, put two fingers on the map with one on an arrow, and spread them.
- Right: the map zooms, as the legend says. At that size the slips are too small to read otherwise.
- Seen: it stays the same size. That was so for 4 of 40 pinches at random places, which were the four
  that began on an arrow or a hidden pen.

**Bug 2 also happens with ordinary lengths,** if a later parenthesis begins with a number. Paste
"1 Worker's complaint (3) BEE (2 defs)" under Across. README.md says that it's refused, but it's all taken
as the clue, and BEE is copied with With answers off. "1 Rock band (5) 2 Low note (4)", from a page in two
columns, is accepted too, as one clue.

### For the owner to decide

- **Should Delete delete the open entry while an arrow is picked?** Open MOON, click the arrow from BEE to
  DRONE, and press Delete while "Cut this arrow" shows. MOON goes, with an offer to undo, and the arrow
  stays. Delete also does that while the Puzzle menu is open.
- **Should a pen that isn't showing take a finger?** On a zoomed map, a swipe from HONEY's lower right
  corner to DRONE draws an arrow, and adds "5 across" to DRONE's clue. The page does say so.
- **Should a plain "4,16" be offered as the whole entry?** With MOON at 4 and 16, the editor offers "Link it
  to MOON" for each number, which makes two mentions of parts. Short references then leaves that clue as
  "4,16" while others print "4". Pasting links it as the whole.
- **Should "8½" count as the number 8?** If there's an entry 8, a pasted "Director of 8½" is linked to it,
  and reads "9½" after a shift, with no warning. "5°C" is linked too.
- **Should a note after the lengths be taken for the answer?** "1 Former superpower (4) (abbr.)" gets the
  answer "(ABBR.)", and its clue loses the note. "(4) anag." does the same.
- **Should a question mark that ends an answer count as a letter?** WHAT'S UP DOC? prints as (5,2,4), and
  is refused if it's pasted with (5,2,3).
- **Should Copy warn of an entry with no clue?** Its line is just "16", and the page says "Copied the clues."
- **Should a shift say that it drops a typed number?** Type 30 as MOON's number, and shift up from 4. The
  field becomes 5, and nothing mentions the 30.

### What was tried and held

- 83 runs of 120 random clicks, keys and odd text raised no error. After each, undoing everything gave the
  sample's list, and redoing it all and reloading gave the last one.
- Touch, as Chromium emulates it: opening a slip, drawing by drag and by taps, cutting, and picking a
  suggestion. Nothing spills sideways at 390 wide.
- Delete and Ctrl+Z change nothing behind a dialog. Composing text with an input method works in the
  answer and in a mention.
- With storage blocked, editing and Undo work, and the page says that it can't save. A stored puzzle that's
  cut short is reported.
- Pasting with tabs, no-break spaces, mixed line ends and a byte order mark.
- Slips with up to twelve places keep their tags clear of their clues. With 31 clues on one theme word,
  every arrow can be clicked.

A real phone and other browsers weren't tried.
