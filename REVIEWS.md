# Reviews

## 2027-01-09, of 72e5697

I played the built page in Chromium, with a mouse, the keys and emulated touch. Places are in the tank's units.

I tried the drag ticket's eight cases, a drag through all five pulses and the nap, letting go outside the tank, double clicks, odd names, eight own tricks, two tabs, blocked storage, saves cut short, the sound switch, the whole toy box, and windows from 320 by 568 to 1920 by 950. About 9,000 random steps with 548 reloads gave no panic, lost no tank and refilled no eel. No proved rule failed. I didn't try a real phone, another browser, or two tabs that keep a trick in the same instant.

### Bugs, worst first

**1. In the Workshop on a phone, a tap on a marble or a spoon throws it across the tank, and Undo is lost.**
- Input: at 390 by 800, open the Workshop and add a spoon. Open Marble dam, and press Copy to Workshop. Scroll to the foot of the page, where the ties, the wishes and the meter are in sight. Tap the marble at (640, 450), with a finger that slips by one pixel.
- Right: the marble is picked, it stays put, and Undo is still on offer. README.md says that a press has moved only after seven pixels, that a tap isn't a drag, and that the offer outlasts picking a toy.
- Seen: the tank jumps 83 pixels down under the finger, and the marble goes to (477, 448). Undo goes, so the Workshop from before the copy is lost for good. During a spark's fade the same tap spends a pulse. A real drag is thrown by the same 163 units.
- It also happens at 412 by 915 and 430 by 932, and with a mouse at 500 by 900. It didn't with the page scrolled to the top, or with a press that never moved at all.
- The tank also jumps at a win. At 1135 by 800, win Marble dam as in the ticket's case 4, with the marble still in the hand. The tank drops 38 pixels as the star appears. One more pixel of movement takes the marble out of the dam, and the moon's bulb glows 100% beside "You did it!".

**2. Q on a marble changes nothing that can be seen, and Undo is lost.**
- Input: open the Workshop and add a spoon. Open Marble dam, and press Copy to Workshop. Click the marble at (640, 450), and press Q. It's the same after Start over in Marble dam.
- Right: Undo is still on offer. A marble can't be turned, and its Turn buttons are disabled. README.md ends the offer only at a change, and lets it outlast a pull that moves nothing.
- Seen: the tank looks just the same, but Undo goes, and the earlier tank with it.

**3. A drag that has ended takes hold of the next toy that's added.**
- Input: in Free play, tickle, drag the marble at (110, 370) to (110, 520), and keep the mouse button down. With Tab and Enter, press Take it out, and then Add a marble. Wait seven seconds.
- Right: the new marble lies in an open spot, the spark fades, and four pulses are left. README.md says that taking out the held toy ends a drag.
- Seen: the new marble jumps to the pointer, the spark is kept going, and three pulses are left.

### For the owner to decide

README.md allows each of these. I tried them, and they could hurt a child.

- **Should the last spark fade during a drag?** The ticket makes no exception, but a drag spends pulses, and an empty eel must rest. If the tickle in the ticket's case 4 takes the last pulse, the lights go out and nothing is won, which is the ticket's own complaint. An eel that isn't empty never recharges, so every child gets to that pulse.
- **Should Copy to Workshop ask before it replaces work?** Copy and then press Try it, or reload, and the earlier Workshop is gone for good.
- **Should Undo bring back another browser tab's work?** Open two tabs, add five bulbs to the Workshop in one, and close it. In the other, press Copy to Workshop and then Undo. The Workshop comes back empty, and the bulbs are lost with no warning.
- **Should a ninth trick have to be won twice?** Keep it says "Delete one first", but getting to Delete ends the try that was won.
- **Should names that look the same be refused?** "Free play" typed with two spaces is accepted, and two tabs then read "Free play". So is "Twist" followed by a zero-width space.
- **Should a second tab be a way round the nap?** Open two tabs, empty the eel in one, change tricks in the other, and reload the first. It has five pulses at once.
