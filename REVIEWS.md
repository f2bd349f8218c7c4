# Reviews

## 2027-01-09, at 7506021

I read the rules and the page, and tried the page in Chromium on a software GPU, by mouse, touch and keyboard, in windows from 360 by 640 to 1920 by 1080. Places below are in tiles. The three first signs stand at (38, 51.5), (52, 51.5) and (66, 51.5), and the middle of the middle one's board is at (52, 48.4).

These were all right:
- Zooming during a drag, letting go over the toolbar, About or Escape during a drag, two drags while the GPU was lost, and signs in the court's corners.
- Holding Shift and an arrow against the fountain. A sign that was walked round a loop by keys, zoomed in, gave the same trial as before.
- The only sign moved to 77 places along the walls and round the fountain, with visitors looking for it. Everyone was served.
- Six trials at 70 arrivals, with the doves at 1, no carpet and one awkward sign. Each ended, and agreed with the audit's books. One such trial on the page took under a minute.
- 150 random steps on the page.

### Bug: a short drag from a sign takes down another sign, puts one up, or takes down the one being dragged

Each case begins on a fresh page, paused and not zoomed, with the Sign tool. The first three are by touch at 390 by 800, where a tile is 3.75 pixels. None gives a message.

| Input | Right answer | What happened |
|-|-|-|
| Drag the east sign 4 tiles west. Then drag from (56, 48.4), on the middle sign's board, 2 tiles east. | The middle sign stands at (54, 51.5), and the other two are as they were. | **The east sign was taken down,** and the middle one didn't move. |
| Drag from (52, 48.4), 2 tiles north. | The middle sign stands at (52, 49.5), and there are three. | It didn't move, and **a fourth, blank sign was put up** at (52, 46.4). |
| Drag from (52, 48.4), 2.5 tiles east. | The middle sign stands at (54.5, 51.5). | **It was taken down,** with its news. |
| By mouse at 1040 by 600, press at (52, 47), just inside the board's top edge. Move 3 pixels up, and let go. | The middle sign moves, or is taken down if that counts as a tap. | It had its outline while the button was down. Then it stayed, and **a fourth sign was put up** at (52, 46.7). |

Why: README.md and the ticket say that a drag that begins on a sign moves that sign by as much as you dragged, and that "a move never adds or loses a sign, and leaves every other sign as it was". Moving a sign "a few tiles" is what the ticket is for. A tap needs some slack, so the third case alone could be called a tap. The other three are wrong either way, since a tap on a sign takes down that sign.

It happened with touch drags of up to 9.4 pixels and mouse drags of up to 3.8, and not with 10.4 and 4.2. The second case does the same at 360 by 640 and at 640 by 360.

### For the owner to decide

- **A double click on a dialog's button also uses the tool on the palace behind it.** At 1920 by 1080, with the Sign tool, run a trial and click "Bring back" twice, 150 ms apart. The palace comes back with an extra sign at about (83, 32), and its trial no longer has the row's figures. It adds a sign at 390 by 800 too, and so does a double click on "Cancel" under "Start over?" at 1280 by 720. "Run a trial" and "Remove" already ignore a second click.
- **A sign's words aren't part of the sign.** With the Sign tool, a drag from the "Taxes 3" over the middle sign moves no sign, and a tap there puts up a new one. On a phone the words are larger than the board, so they're what a finger would aim at.
- **The story can jump to a new sign.** Bring back a design that has one sign, and put up a second. The story leaves the first, and says "This sign is waiting for a dove from every wing." On a fresh page, putting up a sign leaves the story alone.

## 2027-01-09, at 72cf196

The review above looked mostly at moving signs, in test tabs. This one ran the built site in Chromium, in real time and on a software GPU, and looked at the trials' figures, the brushes, the paths, the dialogs and the keys. The code is the same, so the findings above still stand. Places are in tiles, unless they're called pixels.

These were all right:
- Twelve trials started and canceled in a row left no worker behind. With the server gone a trial was refused with a message, and the next one ran.
- A double click or tap on "Bring back" didn't answer its question, even where the question's button came up under the pointer. One on "Trials", or on the answer, didn't remove a row.
- The shortcuts with Caps Lock, on a slider and in a dialog, and a trial that ended while About was open.
- Resizing while zoomed in, and shrinking the window until the picture had no height.
- Four minutes of fast forward on a phone, with a full palace of followers, reading visitors' stories. The counts added up, the picture stayed put, and the heap stayed under 10 MB.

### Bug: the same design gives different figures, depending on how its signs got there

Each case begins on a fresh page at 1280 by 720, paused and not zoomed, with the Sign tool. The first two use the keyboard alone. They begin with Tab, Down 22 times, and Enter, which takes down the middle sign. Both end with a new sign at (53, 52).

| Then, before running a trial | Longest line | Followers | In all |
|-|-|-|-|
| Right, and Enter, which puts the sign up there. | 307 | 51.5 s | **36.9 s** |
| Enter, and Shift with Right, which puts it up and moves it there. | 186 | 41.5 s | **33.1 s** |

The last two use the mouse, and are rows 1 and 2 of one table.

| Before running a trial | Longest line | Followers | In all |
|-|-|-|-|
| Nothing. | 211 | 42.7 s | **34.6 s** |
| Drag the middle sign from pixel (636, 528) to (768, 440), and then from that pixel back to the first. | 177 | 46.2 s | **34.0 s, Best** |

Right answer: the two trials of each pair have the same figures, and the earlier row is Best. The ticket for trials says that "the same design always gives the same figures, whenever and in whatever order I built it", and README.md says so too. In each pair the signs are drawn in the same places, to a thousandth of a pixel, and the rows' maps are identical. After the two drags, "Bring back" on row 1 also warns that the paths and signs will be lost, though that row has them.

By keyboard it happened at (53, 50), (53, 51), (53, 52) and (61, 52), and the same at 1920 by 1080. It didn't with a fourth sign at (53, 44), (53, 45) or (56, 43). By mouse it happened with the west sign too, from pixel (485, 528) to (771, 440) and back, which gave 35.4 s. Ten other drags there and back changed nothing.

### Smaller bug: a gate that's under the brush isn't always taught

On a fresh page, pick Follow and click at (57, 57.5). The brush's ring goes right round the middle gate's eastern lantern, and over a quarter of its porch. The gate should now teach following, since README.md says that a stroke reaches "the visitors and gates under the brush". The lantern stayed red, and the next trial's row said "Middle trust". A click at (56.5, 57.5) did teach it.

### For the owner to decide

- **"Best" can be luck, and nothing says so.** The usual palace takes 34.6 s in all. With one sign moved by a single pixel, eight trials gave from 32.4 to 34.9 s, and longest lines from 159 to 192 against 211. Moving the middle sign 8 tiles north gave 32.0 s. So a gain of two seconds doesn't show that a change helped, which is what trials are for. Mending the first bug won't change that.
- **A carpet that's lifted and laid again isn't as it was.** Lift from (30, 43.5) to (33, 42.5), and lay a path along the very same stroke. Two seams stay across the carpet, and ten tiles are slower than before. Tried on the rules alone, one tap of each tool at (52, 53) takes a trial from 34.6 to 35.7 s.
- **A finger that's held still doesn't brush.** At 390 by 800, with Follow, hold a finger on the middle gate for three seconds. There's no ring, and trusters go on walking out from under it. A mouse that's held still teaches whoever passes.
