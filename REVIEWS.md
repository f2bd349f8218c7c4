# Reviews

## 2027-01-09, at 7506021

I read the rules and the page, and tried the page in Chromium on a software GPU, by mouse, touch and keyboard, in windows from 360 by 640 to 1920 by 1080. Places below are in tiles. The three first signs stand at (38, 51.5), (52, 51.5) and (66, 51.5), and the middle of the middle one's board is at (52, 48.4).

These were all right:
- Zooming during a drag, letting go over the toolbar, About or Escape during a drag, two drags while the GPU was lost, and signs in the court's corners.
- Holding Shift and an arrow against the fountain. A sign that was walked round a loop by keys, zoomed in, gave the same trial as before.
- The only sign moved to 77 places along the walls and round the fountain, with visitors looking for it. Everyone was served.
- Six trials at 70 arrivals, with the doves at 1, no carpet and one awkward sign. Each ended, and agreed with the audit's books. One such trial on the page took under a minute.
- 150 random steps on the page.

### Bug: a short drag from a sign takes down another sign, puts one up, or takes down the one being dragged

Each case begins on a fresh page, paused and not zoomed, with the Sign tool. The first three are by touch at 390 by 800, where a tile is 3.75 pixels. None gives a message.

| Input | Right answer | What happened |
|-|-|-|
| Drag the east sign 4 tiles west. Then drag from (56, 48.4), on the middle sign's board, 2 tiles east. | The middle sign stands at (54, 51.5), and the other two are as they were. | **The east sign was taken down,** and the middle one didn't move. |
| Drag from (52, 48.4), 2 tiles north. | The middle sign stands at (52, 49.5), and there are three. | It didn't move, and **a fourth, blank sign was put up** at (52, 46.4). |
| Drag from (52, 48.4), 2.5 tiles east. | The middle sign stands at (54.5, 51.5). | **It was taken down,** with its news. |
| By mouse at 1040 by 600, press at (52, 47), just inside the board's top edge. Move 3 pixels up, and let go. | The middle sign moves, or is taken down if that counts as a tap. | It had its outline while the button was down. Then it stayed, and **a fourth sign was put up** at (52, 46.7). |

Why: README.md and the ticket say that a drag that begins on a sign moves that sign by as much as you dragged, and that "a move never adds or loses a sign, and leaves every other sign as it was". Moving a sign "a few tiles" is what the ticket is for. A tap needs some slack, so the third case alone could be called a tap. The other three are wrong either way, since a tap on a sign takes down that sign.

It happened with touch drags of up to 9.4 pixels and mouse drags of up to 3.8, and not with 10.4 and 4.2. The second case does the same at 360 by 640 and at 640 by 360.

### For the owner to decide

- **A double click on a dialog's button also uses the tool on the palace behind it.** At 1920 by 1080, with the Sign tool, run a trial and click "Bring back" twice, 150 ms apart. The palace comes back with an extra sign at about (83, 32), and its trial no longer has the row's figures. It adds a sign at 390 by 800 too, and so does a double click on "Cancel" under "Start over?" at 1280 by 720. "Run a trial" and "Remove" already ignore a second click.
- **A sign's words aren't part of the sign.** With the Sign tool, a drag from the "Taxes 3" over the middle sign moves no sign, and a tap there puts up a new one. On a phone the words are larger than the board, so they're what a finger would aim at.
- **The story can jump to a new sign.** Bring back a design that has one sign, and put up a second. The story leaves the first, and says "This sign is waiting for a dove from every wing." On a fresh page, putting up a sign leaves the story alone.
