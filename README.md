# The Eel's Party Lights

Bend an electric eel through a tank of drifting bulbs, which glow according to how they lie in its field. It's a toy for a curious child, drawn on a 2D canvas and written in Stet. Stet's pages are experimental, and this one has been tried only in Chromium.

    stet run --watch    # serves it at http://127.0.0.1:8080, and needs Node 22.15 or later
    stet test           # the page's tests need Chromium
    stet test --scripts # also listens to the built page, and needs Python 3.10 or later
    stet prove
    stet release        # writes the site to site/dist

## How to play

- **Tickle the eel** by tapping it, or with the button or the T key. It sparks for six seconds, and each tickle during a spark adds six more.
- **Drag its head or tail** to bend it, or its middle to carry it. Or switch on Swim, and watch the bulbs tumble in its wake.
- **Drag bulbs, spoons and marbles.** Turn a bulb by a whisker, and a spoon by the tip of its handle. If the spark is about to fade during a drag, the eel spends another pulse by itself.
- **Look closer.** The meter gives the voltage at each whisker. Current shows the paths through the water, and Voltage shows lines of equal voltage, five volts apart.
- **Try the six party tricks.** Each is a small puzzle about one of the rules. The browser remembers which are done, and whether the sound is off.
- **Make a trick for a friend** in the Workshop. Give bulbs wishes, tie things down, press Try it, win it, and keep it.
- **Come back later.** Every tank stays as it was left, and Start over can be undone.

The ? button lists the keys. On a phone the tank stands upright. The whole tank, the pulses and Tickle show together, which is tested in windows from 568 by 320 up, either way round. On a small phone the trick's card is under the tank, so its task lies over the tank until the first touch, and so does a win. Touches go through both.

## The rules that it keeps

Each rule says which parts of it are proved, which are checked as the page runs, and which are only tested. The proofs don't rule out a panic. They all leave out three things, which are only tested:

- **The controls and the picture.** The proofs say what a tickle, a drag or a moment of time does to a tank. They don't say that a touch, a key or a button does the right thing, that the clock runs at the right speed, or that what's painted is right.
- **Which tank is in play.** They don't say that the right tank is saved, tried, or brought back by its tab or by Undo.
- **The voltages.** The tank is a grid of 120 by 75 cells joined by resistors, and a solver works out each cell's voltage. The proofs cover the grid that goes in, and the glows that follow from the answer. They don't say that the answer is right.

**Each tickle spends exactly one pulse and adds exactly six seconds, and an empty eel must rest.** It stores five, so a spark can reach thirty seconds. Every tickle gets its own giggle and squirm. After the last spark the eel naps for five seconds, and wakes up full. One that isn't empty doesn't recharge. A reload keeps the pulses and ends any spark, and an empty eel then takes its whole nap.
- Proved: a tickle succeeds just when there's a pulse, takes one, and adds six seconds. There's never more spark than the spent pulses paid for. A refused tickle changes nothing. Waiting never starts a spark, and outside a drag it never costs a pulse. Until the page is reloaded, pulses come back only after the whole nap. Moving things, starting over, Undo, changing tricks, or copying, trying or keeping one doesn't refill the eel. An eel that starts out empty has the whole nap ahead.
- Only tested: that one tap, click or key press makes one tickle, and that a drag or a right click makes none. That a tap on a toy beside the eel makes none. That the pulses are saved, and read back at a reload, and that Delete leaves them alone. Each tickle's squirm, and the timer bar, which every tickle fills.

**A double tap on another button spends no pulse.** For half a second after a button is tapped or clicked, the tank and Tickle ignore presses within 50 pixels of that spot. A second tap that's later, or further off, counts as a press of its own. This is only tested.

**A drag keeps a spark at full strength, for as long as the eel has pulses.** Just as the spark would fade, the eel spends a pulse on six more seconds, with no giggle or squirm. A drag that begins during the fade does that at once. A drag never starts a spark, and one that ends before the fade costs nothing. After the letting go, a spark that was kept going ends within seven seconds, unless the eel is tickled again. An empty eel must still rest, so its last spark fades even during a drag.

A drag is a press that has begun to carry, bend or turn something, until it's let go or canceled. A tap, a press that hasn't moved, a press on empty water, a pull at what's held by its tie, the keys and Swim aren't drags. In the Workshop, moving what's tied is one.
- Proved: while a drag goes on, only the last pulse's spark fades. Each pulse gives exactly six seconds, and the whole nap follows the last. A spark that's just been kept going has under seven seconds left. A drag that begins in the fade spends one pulse at once, if there is one. In the dark, before the fade, or with an empty eel, a drag does nothing to the spark, the pulses or the nap. It never restarts a squirm. A press that has moved is a drag just when what it holds is in the tank, and no tie holds that back.
- Only tested: telling a press that has moved from one that hasn't, and all that ends a drag. That the keys and Swim keep nothing going, that the glows and the painted eel hold steady, that a trick is won with the toy in the hand, and that these pulses are saved at once.

**Picking a toy, dragging or winning never moves or resizes the tank on the screen.** A tap never moves a toy or ends Undo. What's held moves only as the hand does, so if the page is scrolled under a press, it stays where it is in the tank. The page gets no shorter until another trick is opened or the window changes, which can leave some empty room at its foot.
- Proved: a press that hasn't moved doesn't pull at what it holds, and letting it go leaves everything in the tank just as it lay.
- Only tested: all the rest, in each of the page's layouts. That includes telling a tap from a drag.

**A bulb's brightness follows the voltage difference between its whiskers.** It rises in proportion, and is full at twelve volts. Voltages are read to a tenth of a volt, and fade over the spark's last 0.8 seconds.
- Proved: a bulb is dark just when its two readings are equal, and a wider difference is never dimmer. The glow is the difference's share of twelve volts, to within one percent. Each reading is the voltage at one of the bulb's ends, and fades evenly with the spark. There's no glow without a spark.
- Only tested: finding those ends, and blending the field's voltage there from the cells around them. That the meter and the picture show the glow, and that each whisker is painted where it's read.

**Bending the eel, or moving a spoon or a marble, reshapes the current at once.** The voltages are worked out again whenever something moves during a spark.
- Proved: all through a spark, the grid matches the eel and the toys as they lie now, however they were moved. The battery touches it only under the head, with +60 V, and under the tail, with −60 V.
- Only tested: that the voltages, and so the glows, keep up with the grid. They're compared with a circuit that was worked out by hand, with the balance of currents in generated tanks, and with a tank that's solved afresh. Which cells are the eel's skin, that its poles do touch the water, and that it's painted where it lies are tested too.

**A tank and its mirror images glow alike,** to within one point, also over glass and skin and in walled-in water. That's the tank as it lies, since a squirm or a drift isn't mirrored. This is only tested.

**Current goes around glass, and favors metal.**
- Proved, for toys that are in the tank: the grid has glass just where a marble is, out to 3 units beyond its rim. Elsewhere it has metal just where a spoon is. No current enters or leaves glass. In water and metal, it runs from the higher voltage to the lower. It passes into metal more easily than into water, and metal conducts 300 times as well as water.
- Only tested: that marbles and spoons change the bulbs' glows as they should, and that the streams bend round marbles and crowd into spoons. That the toys stay in the tank, and are painted where they lie. A spoon's outline and the measuring of distances, which are compared with a plain model.

**The streams run from the head to the tail, and a broken circuit has none.**
- Checked on every call: a stream that doesn't end within 29 units of the tail is left out. So where very little current flows, there may be fewer than 22.
- Only tested: that current flows just when water or metal joins the two ends, and that no stream is lost when the head is by a wall.

**A trick is won when every bulb has its wish for a whole second.** What's tied stays put, though a tied eel still squirms when it's tickled.
- Proved: a bulb is happy just when the spark is at full strength, and its glow is 60% or more for a sun, or 10% or less for a moon. The count runs while every wish is granted, and starts again at any frame in which one isn't. A trick is won just when the count reaches a second, and nothing that the bulbs do then takes the win away. A tank with no wishes can't be won. Outside the Workshop, neither dragging nor the passing of time moves a toy or an eel that's tied down, takes a swiveling bulb from its place, or changes a wish or a tie.
- Only tested: that each trick can be won by dragging and in the steps that the keys take, that none is won by a tickle alone, and that a win earns its star. That the keys and buttons respect ties, and that a trick's toys can't be taken out.

**Every tank is kept.** Free play, the Workshop and each unfinished trick stay as they were left, through a change of tricks and through a reload. What floats or swims may come back as it was at the last touch. A reload opens the trick that was open, with Swim off. A trick's count starts again on return, and one that was just won starts afresh, with its star. So does a saved tank that can't be read, or that breaks the tank's rules.
- Proved: however a trick's saved tank has been damaged, it can't come back with other toys, ties or wishes. Whatever is tied is just where it began, and a bulb that swivels is in its place.
- Checked on every read: the eel is in the tank, and neither stretched nor kinked. Each toy is in the tank, comes from the toy box, and is there just once. Only a bulb swivels or has a wish, and one that floats has none.
- Only tested: that any tank which play can make is read back as it was, that tanks from before the Workshop still open, and when tanks are saved and brought back.

**Whenever the browser has refused something that's still unsaved, the page says so.** Its one warning stays for as long as a star, the sound switch, a tank or the pulses are unsaved, and play goes on. Once there's room, the next tickle or the end of the next drag saves them all. A tank or pulses that another tab has saved since the refusal are later, and stay. This is only tested.

**Open tabs play apart, and a reload takes what was saved last.** So if the same tank is changed in two tabs, only the later one is kept. A tab that nobody touches overwrites no other's work, and nor does tickling or passing through a tank that another tab has changed since. The open trick and the pulses are those of the tab that was touched last. Each tab has its own eel, so with two of them a reload can bring pulses back. This is only tested.

**In the Workshop, the maker sets wishes and ties, and can move anything.** It begins with only a loose eel, has the toy box and no Swim, and nothing is won there. A bulb can have a sun, a moon or no wish, and can float, swivel or be tied. A wish ties a floating bulb, and floating removes its wish. The eel, spoons and marbles are tied or loose. Ties show, and stop drift. Copy to Workshop, in every other tab, copies the tank as it lies.
- Proved: a wish ties a floating bulb, and floating removes its wish. Only a bulb can be given a wish or a swivel. Wishes and ties can be set only in the Workshop. There, the passing of time moves nothing that's tied, unless something is being held.
- Only tested: that the maker can move and turn what's tied, that ties are painted, that nothing is won there, and what's copied.

**Try it plays the Workshop's tank as a trick, starting just as it lies.** It's refused if no bulb has a wish, or if a full spark with the eel still would already grant them all. It costs no pulse, and starts no spark. Start over returns to the try's start. Back to Workshop, changing tabs or reloading ends the try, and leaves the Workshop as it was.
- Proved: a try's start has the eel, toys, ties and wishes of the tank that it's made from, each just where it lay, and its ties hold.
- Checked on every try, and on every read of an own trick: some bulb has a wish, and a full spark, worked out unseen, doesn't grant them all. So an own trick that was kept under older readings is left out if a tickle alone now wins it. It's proved that no start skips that check, and that none which passes it is refused.
- Only tested: that the unseen spark gives the same verdict as a real one, and all that ends a try or starts it over.

**Every kept trick was won by its maker from exactly the start that's kept.** Keep it takes a name of up to 20 characters, trimmed, that no tab has. Names are the same if they differ only in case, in the length of a run of spaces, or in characters that show nothing. A trick that's already kept under such a name stays. A blank one becomes the lowest free "My trick N". There's room for eight. Own tricks follow every rule of the six, and Next leads through them after Finale. Delete asks first, and removes a trick with its star and tank.
- Proved: a trick can be kept only in a try that counts as won, and it's that try's start that's sent to be saved. Given the tricks that are already kept, a new one goes last, has a name that no tab has, and is refused if there are eight.
- Only tested: that each try is played from its start, with no win left over from before, and that the start is saved and read back exactly. Finding the tricks that are already kept. Which names are the same, trimming and counting a name, the blank one's number, and that a good name is accepted. That typing works no keys, the cards, Next and Delete.

**No browser tab loses a trick that another kept, or revives one that it deleted.** An own trick that can't be read, or breaks the tank's rules, is left out, and the rest hold. If the browser won't save, Keep it is refused. A tab sees what others have kept or deleted when it reloads, keeps or deletes. Until then it can still play a trick that's been deleted, but saves no tank or star for it. This is only tested.

**Start over and Copy to Workshop can be undone.** Start over resets only the open tank, and pressing it twice running doesn't lose that tank. The offer ends when it's used, or when the child moves, turns, adds or takes out something, changes a wish or a tie, changes tricks or reloads. A tickle doesn't end it, and nor does Q or E on a marble, which can't be turned.
- Proved: turning a marble leaves the tank just as it was.
- Only tested: all the rest.

**With the sound off, nothing plays.**
- Proved: the page starts no tone while the sound is off. This relies on Stet's experimental model of a page.
- Only tested: that turning it off, here or in another tab, stops a tune that has begun. Which notes play for a tickle, an empty eel, a flaring bulb and a win. site/test/hear.py records a giggle from the built page, and checks its pitches, loudness and length, and that the switch cuts it off. Nobody has judged the sounds by ear.

**With reduced motion, the decoration holds still, and there's no squirm, ripple or confetti.** So a tickle lights the bulbs steadily. The eel still looks pleased and giggles, it can be dragged and can swim, and the bulbs still drift and bob in its wake.
- Proved: once reduced motion is on, a tickle adds no squirm to the eel's shape, or to the grid.
- Only tested: the rest, and that the browser's setting turns it on.

**What's under a voltage tag stays visible, and each wish sits on its own bulb.** A tag steps back from toys if there's room, and otherwise they show through it. A wish has a ring of its bulb's color. This is only tested.

The bending of the eel, its wake and the bulbs' drift are only tested. So is that a held eel lies still within two seconds, that a swimming eel gets out of corners, and that squeezed toys settle.

## Limits

These are known, and are meant to stay.

- Keeping a spark going costs pulses, and the last one fades in the hand.
- Copy to Workshop doesn't ask before it replaces what's there. A ninth trick has to be won again, since getting to Delete ends the try.
- Browser tabs play apart, even where that skips a nap. Copy to Workshop and Undo count as changes, so they replace what another tab saved.
- A second finger may not be able to tickle.
- Very large text or zoom may push Tickle out of sight.
- Time runs slow under ten frames a second.
- The page needs WebAssembly, and is blank without it.
- A drag whose toy was taken out may catch one that's added before it's let go.

## Choices where the brief is silent

- A press gets what it lands on, or else the nearest thing. A floating bulb catches a near miss too, even over something else. Any other bulb takes a press from a marble, a spoon or the eel only on its globe, or within six units of a bead's middle. In a trick, one that's tied gives way even there.
- Keeping a spark going through a drag costs pulses. Free light would let a child hold a toy for ever, and the eel would never have to rest. Each such pulse fills the timer bar, as a tickle's does.
- A press has moved once it's more than seven pixels from where it began. Taking out the toy that's held, starting over, changing tabs or leaving the window ends a drag.
- Where the trick's card is above the tank, its height is fixed. With large text, its words scroll.
- If a wall keeps the eel from the hand, it stops trying after 0.8 seconds, until the hand moves more than five units.
- The eel's skin insulates, so its curves steer the current. Spoons lie flat, and carry current under it.
- Bulbs draw no current, so they don't dim each other. A whisker that's over glass or skin reads a blend of the water around it, and so does one in water that they wall in.
- The offer of Undo outlasts Swim, picking a toy, and pulling at what's tied. Undo brings back a win with its tank, and leaves Swim off.
- Try it and Back to Workshop end the offer, as changing tricks does. Start over after Copy to Workshop doesn't, so Undo still brings back what the copy replaced.
- A bulb that swivels needs room for a whole turn, so the Workshop keeps it 42 units from the walls.
- Pressing the Workshop's tab during a try does nothing, since it's the open one.
- Any kind of space counts as a space in a name. The characters that show nothing are those that Unicode calls ignorable, which include the joiners inside an emoji. Letters that only look alike differ.
- A name's characters are counted as they're seen, and one that shows nothing is blank. A longer name is refused, and not cut short.
- Own tricks' tabs come after the Workshop's. If two browser tabs fill the last place within a few milliseconds, both tricks stay.
- Time stands still while the tab is hidden, so a spark or a nap waits.

## The code

All of it is in site/src, apart from the one script in site/test.

| Where | What |
|-|-|
| rules/ | The physics and the tricks, with no vars or views. Start at tank.stet. solver.stet and shelter.stet run as Wasm |
| rules/room.stet | What a tab opens. start.stet judges a try's start, and own.stet names a kept one |
| play.stet | The page's state, and its frame loop |
| saves.stet | What a reload goes on from, and the own tricks. rules/snapshot.stet writes and checks each. progress.stet has the stars |
| sound.stet | The tunes, which go out through the port in speaker.stet |
| paint/ | The canvas's pictures. Start at scene.stet |
| views/ | The markup, and the pointer's handlers. They ask double_tap.stet which presses to ignore |

The page uses Stet's look, icons, tabs, dialog, tooltips and shortcuts. It leaves out extra/gestures, which merges all fingers into one pan or zoom, where here one finger holds one thing. It leaves out toasts too, since the eel speaks for itself, a trick's lesson should stay until it's been read, Undo has a place of its own, and what lies over the tank mustn't catch a touch. It leaves out extra/undo, which keeps a history of every change, where here there's one offer that any change ends. The tanks and the pulses aren't in a `storage.slot`, which would keep all the open tabs the same. The own tricks aren't in `storage.records`, which saves a moment later, since Keep it has to know at once whether the browser refused.
