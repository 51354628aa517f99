# Crossword Cross-Reference Map

A page for setters of themed cryptics. Each entry is a paper slip, and an inked arrow runs from an
answer to every clue that mentions it. The slips arrange themselves in the order that a solver could
get through them, which shows the circles that leave no way in, and how much of the puzzle hangs on
one hard clue. The finished clue list sits alongside, ready to copy.

It's written in Stet, whose pages are experimental, and it has only been tried in Chromium.

    stet run --watch    # serves the page, and prints its address
    stet test           # needs Node 22.15 or later, and Chromium
    stet prove

## Using it

The sample has a circle of three anagrams. Click NECTAR, switch on **Can be solved unaided**, and
watch it unwind.

- **Edit** an entry by clicking its slip or its clue. The slips that hang on it turn blue.
- **Mention** an entry in square brackets, as in `[5a]`, `[12]` or `[honey]`. A number that's typed
  without them is only a word, so the page points it out and offers to link it.
- **Draw an arrow** by dragging from one slip to another, or by pressing a slip's pen and then the
  other slip. The mention fills a gap in that clue, or else goes at its end.
- **Cut an arrow** by clicking it, which offers to take the mention out of the clue. The editor can
  also **spell out** the word in its place.
- **Renumber** an entry in the editor, where a place that's taken becomes a swap. **Shift numbers**
  moves every number from some point on.
- **The Puzzle menu** starts afresh, reads a pasted clue list, and saves or opens a file.
- **Keys:** Ctrl+Z and Ctrl+Shift+Z undo and redo, Delete deletes the open entry, and Escape backs out.

The browser keeps one puzzle. Undo goes back 300 steps, until the page is reloaded or another tab
changes the puzzle.

## Where the brief is silent

- A clue that mentions nothing is reachable without being marked, since it has all that it needs.
- A gap is a need that can't be met, so its clue is unreachable unless it's marked unaided. Brackets
  that name no entry, or two, are a gap as well. A gap is copied as `_____`, with a warning.
- A bracket with no partner is only a character. If a cut leaves two of those facing each other, the
  editor shows the first as `[[]`, which is how to type a plain `[` anywhere.
- An arrow is nothing but a mention, so the map and the clues can't disagree.
- A mention prints as "5", or as "5 across" if there's a 5 down too.
- There's no grid, so numbers from 1 to 999 are taken on trust. An entry has one number, so there
  are no linked entries such as "5, 12". Lengths come from the answer, where `?` is an unknown letter.

## The rules, and how they're kept

| Rule | Proved | Only tested |
|-|-|-|
| A reference follows its entry through any renumbering | No two entries share a number and direction, and every mention is of an entry that exists. A move, a swap or a shift changes nothing but the numbering. The number and direction that are chosen for a mention fit its entry and no other. | Turning those into text, reading typed clues, and that a shift is refused only when it has to be. |
| An entry is reachable exactly when it stands alone or everything it needs is reachable | That rule, for every puzzle. An entry that isn't marked unaided also comes strictly later than each answer it needs, so a circle can't vouch for itself. | That the search ends, the exact step numbers, naming the circles, and counting what hangs on a clue. |
| Deleting an entry leaves a visible gap in each clue that mentioned it | Each of its mentions becomes a gap, and nothing else in any other entry changes. | That the gap shows on the slip, in the list and in the copy. |
| Undo restores those links | | All of it. |
| Drawing or cutting an arrow leaves the others alone | The rewritten clue mentions the same entries as before, with or without that one. | The gestures, the clue's wording, and where slips and arrows are drawn. |

## The code

It's all in site/src. These files have no vars or views:

- `label`, `clue`, `puzzle`, `reach` and `circles` are the rules.
- `notation`, `loose`, `printing` and `importing` read and write clues, and `sample` is the sample.
- `layout`, `placing` and `routes` are the map's geometry.

`desk` holds the puzzle and its history, and `pen` the arrow that's being drawn. The rest are views.

The page uses Stet's look, icons, zoomable, gestures, undo, dialog, toasts, menus, tooltips, shortcuts
and combobox. It leaves these out:

- **data_table,** since the clue list is printed text in one fixed order.
- **panes,** since the map zooms and the column beside it needs only a readable width.
- **MultiSelect,** since mentions have to sit among a clue's words.
- **uploads,** since the one file is read on the spot and never sent.
