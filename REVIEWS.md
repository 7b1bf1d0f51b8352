# Reviews

## 2027-01-08, of 716c632

I drove the site from `stet build` in headless Chromium, in real time, and looked hardest at links.

- Some 25 mangled addresses, up to 1.5 MB long, and Back and Forward after a reload, from another page and under each dialog. A link in a hidden tab, in a hidden frame, on a touch screen and in windows down to 1 by 1.
- 66 random visits of 14 steps each, in seven sizes of window. At rest, each address agreed with the page, and a reload gave the same year, number of streamers, card and close-up.
- Pictures of all nine parties, held and modified keys, a pinch, a canceled drag and a turned phone. Stopped at full speed, the zoom ran 0.11 of a lap past its party and came back.
- I didn't try another browser, listen to the music or run the gate.

### Bugs

Both need unusual use. I found none in an ordinary visit.

**1. A close look in a window with no height stops the picture for good.**
- Input: on another page of the same site, put `<iframe src="/#1967/mabel,otto/closer" style="display:none">`, as in a panel that starts closed. After a second, show it at 880 by 580. Starting at 0 by 0 or 900 by 0 does the same, and so does setting the height to 0 during a close-up and then restoring it.
- Right answer: the collision's close-up, once there's room. The ticket says that a link puts you at its party, looking closer, and that no address breaks the page. `/` and `/#1967/otto` both work in those frames.
- What it did: threw an uncaught error and showed "Something went wrong." The canvas stayed blank. After Dismiss, **Whole street** and choosing 1987, the address said `#1987/mabel,otto`, but the heading stayed at 1967 and nothing was drawn.
- I only saw this in a frame. A hidden tab, a window of 1 by 1 and the smallest window that this Chromium allows were all fine.

**2. After a long run of quick choices on the timeline, Back skips years.**
- Input: open `#2027`, and click 2017, 2007 and so on to 1947, four times round, at three clicks a second. Wait until the zoom rests, and press Back.
- Right answer: 32 steps, and Back goes to 1957. The ticket says that choosing another year is one step that Back undoes.
- What it did: added 28 steps, and Back went to 1967. After the 24th click, every other choice was lost. At two clicks a second, 45 clicks made 45 steps.

### For the owner to decide

- **Capitals lose the streamers.** `#1967/Mabel,Otto/closer`, spelled as on the cards, becomes `#1967` with nothing tied. A space after a comma loses a name too: `#1967/mabel, otto` ties only Mabel. Should they be forgiven?
- **Punctuation that sticks to a link loses its last part.** `#1967.` and `#1967,otto` open on 2027, though they could be said to begin with a party's year. `#1967/mabel,otto/closer)` loses the close look.
- **A scroll that's purely sideways stops a glide, or a journey to a chosen year,** between two parties. The page also keeps that scroll from the browser, which may block a trackpad's swipe for Back. I had no trackpad to try.
- **The `+` key only zooms without Shift,** as on a number pad, though `-` works. Neither is in the help.
- **At 320 by 390,** which README.md says is too small, the tools cover part of the night's title, and the card can cover most of the party.
