# Reviews

Nothing below is still open. Each bug and question has been mended, or is now among README.md's limits.

## 2027-01-09, of 72e5697

I played the built page in Chromium, with a mouse, the keys and emulated touch. Places are in the tank's units.

I tried the drag ticket's eight cases, a drag through all five pulses and the nap, letting go outside the tank, double clicks, odd names, eight own tricks, two tabs, blocked storage, saves cut short, the sound switch, the whole toy box, and windows from 320 by 568 to 1920 by 950. About 9,000 random steps with 548 reloads gave no panic, lost no tank and refilled no eel. No proved rule failed. I didn't try a real phone, another browser, or two tabs that keep a trick in the same instant.

### Bugs, worst first

**1. In the Workshop on a phone, a tap on a marble or a spoon throws it across the tank, and Undo is lost.**
- Input: at 390 by 800, open the Workshop and add a spoon. Open Marble dam, and press Copy to Workshop. Scroll to the foot of the page, where the ties, the wishes and the meter are in sight. Tap the marble at (640, 450), with a finger that slips by one pixel.
- Right: the marble is picked, it stays put, and Undo is still on offer. README.md says that a press has moved only after seven pixels, that a tap isn't a drag, and that the offer outlasts picking a toy.
- Seen: the tank jumps 83 pixels down under the finger, and the marble goes to (477, 448). Undo goes, so the Workshop from before the copy is lost for good. During a spark's fade the same tap spends a pulse. A real drag is thrown by the same 163 units.
- It also happens at 412 by 915 and 430 by 932, and with a mouse at 500 by 900. It didn't with the page scrolled to the top, or with a press that never moved at all.
- The tank also jumps at a win. At 1135 by 800, win Marble dam as in the ticket's case 4, with the marble still in the hand. The tank drops 38 pixels as the star appears. One more pixel of movement takes the marble out of the dam, and the moon's bulb glows 100% beside "You did it!".

**2. Q on a marble changes nothing that can be seen, and Undo is lost.**
- Input: open the Workshop and add a spoon. Open Marble dam, and press Copy to Workshop. Click the marble at (640, 450), and press Q. It's the same after Start over in Marble dam.
- Right: Undo is still on offer. A marble can't be turned, and its Turn buttons are disabled. README.md ends the offer only at a change, and lets it outlast a pull that moves nothing.
- Seen: the tank looks just the same, but Undo goes, and the earlier tank with it.

**3. A drag that has ended takes hold of the next toy that's added.**
- Input: in Free play, tickle, drag the marble at (110, 370) to (110, 520), and keep the mouse button down. With Tab and Enter, press Take it out, and then Add a marble. Wait seven seconds.
- Right: the new marble lies in an open spot, the spark fades, and four pulses are left. README.md says that taking out the held toy ends a drag.
- Seen: the new marble jumps to the pointer, the spark is kept going, and three pulses are left.

### For the owner to decide

README.md allows each of these. I tried them, and they could hurt a child.

- **Should the last spark fade during a drag?** The ticket makes no exception, but a drag spends pulses, and an empty eel must rest. If the tickle in the ticket's case 4 takes the last pulse, the lights go out and nothing is won, which is the ticket's own complaint. An eel that isn't empty never recharges, so every child gets to that pulse.
- **Should Copy to Workshop ask before it replaces work?** Copy and then press Try it, or reload, and the earlier Workshop is gone for good.
- **Should Undo bring back another browser tab's work?** Open two tabs, add five bulbs to the Workshop in one, and close it. In the other, press Copy to Workshop and then Undo. The Workshop comes back empty, and the bulbs are lost with no warning.
- **Should a ninth trick have to be won twice?** Keep it says "Delete one first", but getting to Delete ends the try that was won.
- **Should names that look the same be refused?** "Free play" typed with two spaces is accepted, and two tabs then read "Free play". So is "Twist" followed by a zero-width space.
- **Should a second tab be a way round the nap?** Open two tabs, empty the eel in one, change tricks in the other, and reload the first. It has five pulses at once.

## 2027-01-09, of 3503894

A second look at the same code, where the review above didn't go. Its bugs and questions aren't repeated. I played the built page in Chromium, with a mouse, the keys and emulated touch. Places are in the tank's units.

I compared about 5,100 glows with a direct solver of my own on the same grid, in 560 crowded tanks, each just after a drag. None was more than 1.3 points out. That leaves out whiskers that touch glass, skin or walled-in water. Double clicks with a mouse, Caps Lock, keys while the help is open, leaving the page and coming Back, plain HTTP, high contrast and three minutes of Swim gave no bug. Two tabs that kept a trick in the same millisecond lost neither, though both can get the same name. I also tried double taps, two fingers, storage that fills up during play, large text, a slow processor and no WebAssembly. No proved rule failed. I didn't try a real phone, another browser or a screen reader.

### Bugs, worst first

**1. When the browser's storage is full, a win takes the warning away, and its star is lost.**
- Input: open Marble dam. Then fill the site's local storage to the last character, under some other key. Drag the marble at (640, 450) to (570, 25), tickle, and drag the one at (560, 470) to (570, 85). After "You did it!", reload.
- Right: "This browser can’t save." stays up, since the star wasn't saved. README.md says that if the browser won't save, the page says so.
- Seen: the warning shows during the drags, and goes at the win, as the tab gets its star. After the reload there's no star. Twist does the same.
- With the storage filled in the same way, turning the sound off gives no warning at all, and it's on again after a reload.

**2. A bulb that swivels takes the presses that land on a marble, which can leave the marble stuck.**
- Input: open Twist, press Copy to Workshop, take out Rose and Mint, add a marble, and press Try it. Drag the marble to (480, 160), under Lemon. Then try to drag it away by its glass, as at (460, 160).
- Right: the marble comes. README.md says that a press gets what it lands on, and that only a floating bulb catches a near miss. Lemon doesn't float.
- Seen: the eel says "Turn it by a whisker!". Every press that I tried on the marble got Lemon, with a mouse and with a finger. On the tank, only a thin ring of water outside the marble gets it.
- It needn't be right under the bulb. Leave the marble at (480, 110), and drag it by its very middle: it stays, and Lemon turns. In the Workshop a tied bulb does this too, so the maker turns a bulb that was already set.

**3. On a phone, a double tap on Try it, Copy to Workshop or Back to Workshop spends a pulse.**
- Input: at 375 by 553, open Twist, scroll down to Copy to Workshop, and tap it twice, 0.2 seconds apart. Do the same with Try it, and then with Back to Workshop.
- Right: five pulses, and no spark. README.md says that Try it costs no pulse and starts no spark, and the child never aimed at the eel.
- Seen: the first tap scrolls the page to the top, and the second tickles the eel, which is now under the finger. The three buttons leave two pulses.
- It also happens at 320 by 568 and 360 by 640, and at 390 by 844 for all but Try it. It didn't from Marble dam, whose eel lies to one side.

### For the owner to decide

README.md doesn't rule these out. I tried them, and they could hurt a child.

- **Should a second finger be able to tickle?** At 390 by 800, hold Lemon's whisker in Twist, in the dark, and tap Tickle or the eel with another finger. Nothing happens. Tickle doesn't work with a finger resting on empty water either. A drag never starts a spark, so the child has to let go.
- **Should Tickle stay in sight on a phone with large text or zoom?** At 390 by 844 with the browser's font size at 24, the page is wider than the screen, and the pulses and Tickle start out of sight below it. It's the same at 260 by 563, which is that phone zoomed to 150%. A font size of 20 is fine there.
- **Should a spark last six real seconds on a slow device?** Under ten frames a second, time runs slow. With the whole toy box, Swim on, no graphics card and the processor slowed four times, one spark lasted 7.0 seconds. Slowed six times, it lasted 10.8.
- **Should the page say so when it can't run?** With WebAssembly off, as in Chromium with `--js-flags=--jitless`, it's blank. README.md doesn't say that a player's browser needs it.
