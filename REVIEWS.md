# Reviews

## 2027-01-08, of 716c632

I drove the site from `stet build` in headless Chromium, in real time, and looked hardest at links.

- Some 25 mangled addresses, up to 1.5 MB long, and Back and Forward after a reload, from another page and under each dialog. A link in a hidden tab, in a hidden frame, on a touch screen and in windows down to 1 by 1.
- 66 random visits of 14 steps each, in seven sizes of window. At rest, each address agreed with the page, and a reload gave the same year, number of streamers, card and close-up.
- Pictures of all nine parties, held and modified keys, a pinch, a canceled drag and a turned phone. Stopped at full speed, the zoom ran 0.11 of a lap past its party and came back.
- I didn't try another browser, listen to the music or run the gate.

### Bugs

Both need unusual use. I found none in an ordinary visit.

**1. A close look in a window with no height stops the picture for good.**
- Input: on another page of the same site, put `<iframe src="/#1967/mabel,otto/closer" style="display:none">`, as in a panel that starts closed. After a second, show it at 880 by 580. Starting at 0 by 0 or 900 by 0 does the same, and so does setting the height to 0 during a close-up and then restoring it.
- Right answer: the collision's close-up, once there's room. The ticket says that a link puts you at its party, looking closer, and that no address breaks the page. `/` and `/#1967/otto` both work in those frames.
- What it did: threw an uncaught error and showed "Something went wrong." The canvas stayed blank. After Dismiss, **Whole street** and choosing 1987, the address said `#1987/mabel,otto`, but the heading stayed at 1967 and nothing was drawn.
- I only saw this in a frame. A hidden tab, a window of 1 by 1 and the smallest window that this Chromium allows were all fine.

**2. After a long run of quick choices on the timeline, Back skips years.**
- Input: open `#2027`, and click 2017, 2007 and so on to 1947, four times round, at three clicks a second. Wait until the zoom rests, and press Back.
- Right answer: 32 steps, and Back goes to 1957. The ticket says that choosing another year is one step that Back undoes.
- What it did: added 28 steps, and Back went to 1967. After the 24th click, every other choice was lost. At two clicks a second, 45 clicks made 45 steps.

### For the owner to decide

- **Capitals lose the streamers.** `#1967/Mabel,Otto/closer`, spelled as on the cards, becomes `#1967` with nothing tied. A space after a comma loses a name too: `#1967/mabel, otto` ties only Mabel. Should they be forgiven?
- **Punctuation that sticks to a link loses its last part.** `#1967.` and `#1967,otto` open on 2027, though they could be said to begin with a party's year. `#1967/mabel,otto/closer)` loses the close look.
- **A scroll that's purely sideways stops a glide, or a journey to a chosen year,** between two parties. The page also keeps that scroll from the browser, which may block a trackpad's swipe for Back. I had no trackpad to try.
- **The `+` key only zooms without Shift,** as on a number pad, though `-` works. Neither is in the help.
- **At 320 by 390,** which README.md says is too small, the tools cover part of the night's title, and the card can cover most of the party.

## 2027-01-08, of d0f7bcc

The code is the same as above, so those two bugs are still open. I drove the site from `stet build` in headless Chromium, and looked hardest at phones, with its mobile and touch emulation on. The buttons and their text are larger there than in a window of the same size with a mouse.

- Everything at every party, 297 in all, in 15 sizes of touch screen and five with a mouse: whether the card or a control hides its knot, and whether the card's own buttons can be reached. Also its close-up, apart from the five that are just doubled. No close-up was covered or too small.
- Some 650 taps on the picture, and pictures of all 48 close-ups at their first parties, of the way past your ear, and of windows up to 5120 wide.
- These were fine: Tab, keys under a dialog or after the focused button goes, a drag let go outside the window, forced colors, a crash of the GPU's process, and from 2 to 1,200 frames a second. So were three minutes of gliding with the music on, which didn't leak, and turning it on and off quickly, which doubled no notes.
- I didn't try a real phone or another browser, listen to the music or run the gate.

### Bugs

Both come up in ordinary use of an upright phone, and neither with a mouse. Places are in pixels from the top left.

**1. One tap on the picture also presses whichever of the card's buttons appears under the finger.**
- Input: on a touch screen of 390 by 664, open `#1987` and tap the grass at (365, 430), once.
- Right answer: the meadow is tied and its card opens, as it does for a mouse. SPEC.md says that clicking anyone or anything gives it a streamer.
- What it did: tied the meadow and at once untied it, so the tap seemed to do nothing. A tap at (35, 430) opened the card folded, and so did one on Mr Grimsby's house, at (28, 313) of `#1977` at 375 by 553.
- A tap on the caption or the hint goes through to the grass, and does the same. On the plain address at 390 by 664, one at (145, 520) pressed **Follow the streamer**, and the zoom left 2027 unasked. In `#1987`, one at (200, 550) tied the tortoise too and showed his card, and one at (310, 520) looked closer.
- It happened for 9 of 56 taps on a grid over that lower part of the picture, and every time that I repeated one. I didn't see it on a sideways phone.
- To see it, tap with `Input.dispatchTouchEvent`. Here `Input.synthesizeTapGesture` presses no button at all, not even Help, and so misses it.

**2. On a small phone, the card hides the beginning that it tells of.**
- Input: on a touch screen of 375 by 553, which is one of README.md's 13 sizes, open `#1947/express-the-tortoise`.
- Right answer: the tortoise and his star show, ten pixels clear of the card, as they do in that size with a mouse. README.md says that the card and the controls don't hide what you're tracing.
- What it did: the card said "It begins here", and covered both the tortoise and the star. It covers the star in `#1977/sea`, `#1977/mr-grimsbys-house` and `#1997/firework-shed` too. At 320 by 568, it hides 16 of the 297 knots, including that of `#1967/otto`.
- Sideways, the rule is broken less badly. In `#2027/moon`, the tools come within ten pixels of the knot at 640 by 360, 800 by 360 and 568 by 320, and they cover much of the moon in the last.

### For the owner to decide

- **Large text leaves a phone no picture.** With the browser's font size at 24 in place of 16, at 390 by 664, the card of `#1967/mabel,otto` covers the whole party, Glide covers the year, and the timeline's years run together. Laptop sizes are fine.
- **Sideways, the tools can take a tap that's meant for the picture.** At 667 by 331, a tap on the kite of 2027, at (430, 65), starts a glide and ties nothing. At 740 by 304, the last of Doctor Abena's "Tangled with" buttons in 1967 are under the timeline or off the screen.
- **A double click does two things.** On the card's ✕, it unties two streamers. On Otto in the "Who's here" of 1987, at 1320 by 820, it also ties your house, which is behind the list, and shows that card in place of his.
- **The wheel does nothing over the card or the timeline,** which is where the mouse is after pressing one of their buttons.
- **If the page never hears the mouse's button come up, moving the mouse goes on zooming** until the next click. I only saw this by leaving that event out. A Ctrl-click's menu on a Mac may do the same, but I had none to try.
