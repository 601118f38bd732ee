# The Eel's Party Lights

This is a web page on which a curious child can play with electricity. An electric eel lies in a shallow tank among floating bulbs. When it's tickled, its head and tail act like the ends of a battery, and each bulb glows by the difference in voltage between its two wire whiskers. Bending the eel, or moving metal spoons and glass marbles, changes the current and so the lights.

The page is written in Stet, and drawn on a 2D canvas. It needs WebAssembly, and is blank without it. Stet's pages are experimental, and this one has been tried only in Chromium.

## How to run it

    stet run --watch    # serves it at http://127.0.0.1:8080, and needs Node 22.15 or later
    stet test           # the page's tests need Chromium
    stet test --scripts # also listens to the built page, and needs Python 3.10 or later
    stet prove
    stet release        # writes the site to site/dist

## How to play

Tickle the eel by tapping it, or with the Tickle button or the T key. That spends one of its five stored **pulses** on a **spark**, which is a few seconds of current. The eel giggles and squirms, and once it's empty it has to nap.

Drag its head or tail to bend it, or its middle to carry it. Or switch on Swim, and watch the bulbs tumble in its wake. You can drag the **toys** too, which are the bulbs, spoons and marbles, and add more from the toy box under the tank. Turn a bulb by the bead on a whisker, and a spoon by the tip of its handle. The meter gives the voltage at each whisker. Current shows the streams of current through the water, and Voltage shows lines of equal voltage, five volts apart. The ? button lists the keys.

The page opens in Free play. Each of the next six tabs is a **trick**, a small puzzle in which bulbs have **wishes**: a sun wants to shine, and a moon wants to stay dark. Some things there have a **tie**, which either holds them still or, for a bulb, lets it only swivel. Winning a trick earns a star. To win your first:

1. Open the Twist tab. Its three bulbs lie across the current, and the yellow one, Lemon, is picked.
2. Press the Turn left button under the tank eight times.
3. Press N to pick the next bulb, and Turn left eight times. Do the same for the third.
4. Press Tickle. All three shine, and a second later the page says "You did it!"

In the **Workshop** you can make a trick for a friend. Give bulbs wishes, tie things down, and press Try it. That begins a **try**, in which you play your tank as a trick. The tank as it lay at that moment is the try's **start**. Once you've won, Keep it saves that start as an **own trick**, with a tab of its own.

## What is proved, and what is only tested

The rules are given in full further down. `stet prove` proves these parts of them for every input, though it doesn't rule out a panic.

- **Light is always paid for.** A tickle takes one pulse and adds six seconds, or changes nothing if the eel is empty. There's no glow without a spark, and never more spark than the spent pulses paid for. Waiting starts no spark, and outside a drag costs no pulse. Until a reload, only a whole nap brings pulses back, so editing, Undo and changing tricks don't.
- **A drag keeps a spark going** at full strength until the last pulse, and spends a pulse only when the fade is due. It never starts a spark or a squirm. A press that has moved is a drag just when what it holds is in the tank, and no tie holds that back. One that hasn't moved shifts nothing, and nor does turning a marble.
- **A bulb's glow follows its two readings,** to within one percent. It's dark just when they're equal, and a wider difference is never dimmer. Each reading is the voltage at one of the bulb's ends, and fades evenly with the spark.
- **The circuit matches the tank** all through a spark. It has glass and metal just where the tank's marbles and spoons are, and the battery touches it only under the head and the tail. No current enters or leaves glass. In water and metal it runs from the higher voltage to the lower, and passes into metal more easily.
- **A trick is won just when its wishes have all held for a second** at full strength, and nothing that the bulbs then do takes the win away. A tank with no wishes can't be won.
- **Ties hold.** Outside the Workshop, neither dragging nor time moves what's tied, takes a swiveling bulb from its place, or changes a wish or a tie. A damaged save of a trick can't do so either, or change its toys. Wishes and ties are set only in the Workshop, and by its rules. There, time moves nothing that's tied unless something is being held.
- **Only a try that counts as won can be kept,** and it's that try's start that's sent to be saved. A start has everything just as it lay. None skips the first check below, and none that passes it is refused. Given the tricks that are already kept, a new one goes last, has a name that no tab has, and is refused if there's no room.
- **The page starts no tone while the sound is off,** which relies on Stet's experimental model of a page. With reduced motion, a tickle adds no squirm to the eel or to the circuit.

### Checked each time that it happens

- Every try, and every own trick that's read, must have a wish that a tickle alone doesn't grant. The page works out a spark unseen to tell.
- In every saved tank that's read, the eel is in the tank, and neither stretched nor kinked. Each toy is in the tank, comes from the toy box, and is there just once. Only a bulb swivels or has a wish, and one that floats has none.
- A stream is drawn only if it ends within 29 units of the tail. So where very little current flows, there may be fewer than the usual 22.

### Only tested

Nothing else is proved. These are the largest parts that rest on tests alone.

- **The controls, the picture and the sounds.** The proofs say what a tickle, a drag or a moment of time does to a tank. They don't say that a touch, a key or a button does the right thing, that the clock runs at the right speed, or that what's painted or played is right. site/test/hear.py records a giggle from the built page, and checks its pitches, loudness and length, and that the switch cuts it off. Nobody has judged the sounds by ear.
- **Saving, and which tank is in play.** The proofs don't say that the right tank is saved, tried or brought back, that it's read back as it was, or that a try has no win left over from before. Nor do they cover stars, Delete, finding the tricks that are already kept, or which names are the same.
- **The voltages.** The proofs cover the circuit that goes into the solver, and the glows that follow from its answer. The answer itself is compared with a circuit that was worked out by hand, with the balance of currents, with a tank that's solved afresh, and with mirror images. Finding a bulb's ends and blending the voltage there are only tested. So are the eel's skin, that its ends do touch the water, a spoon's outline, the measuring of distances, and that the unseen spark agrees with a real one.
- **The motion and the puzzles.** That's the eel's bending, its wake, the bulbs' drift, and that toys stay in the tank. It's also that each trick can be won, by dragging and by the keys, and that none is won by a tickle alone.

## The rules

These include the page's known limits, which are meant to stay, and the choices that were made where SPEC.md is silent. The tank is 960 by 600 units.

### Pulses and sparks

Each tickle spends exactly one pulse and adds exactly six seconds, so a spark can reach thirty. It gets its own giggle and squirm, and fills the timer bar. One tap, click or key press makes one tickle, and a drag, a right click or a tap on a toy beside the eel makes none. A spark fades over its last 0.8 seconds.

An empty eel must rest. After the last spark it naps for five seconds, and wakes up full. One that isn't empty doesn't recharge, and nothing else that's done in the page refills it. A reload keeps the pulses and ends any spark, and an empty eel then takes its whole nap. Time stands still while the page is hidden, so a spark or a nap waits, and it runs slow under ten frames a second.

A drag keeps a spark at full strength, so a trick can be won with a toy still in the hand. Just as the spark would fade, the eel spends a pulse on six more seconds, which fills the bar but brings no giggle or squirm. A drag that begins during the fade does that at once. A drag never starts a spark, and one that ends before the fade costs nothing. After the letting go, such a spark ends within seven seconds, unless the eel is tickled again. Free light would let a child hold a toy for ever, so these pulses count like any others, and the last one fades even in the hand.

### Presses and drags

A press gets what it lands on, or else the nearest thing. A floating bulb catches a near miss too, even over something else. Any other bulb takes a press from a marble, a spoon or the eel only on its globe, or within six units of a bead's middle. In a trick, one that's tied gives way even there.

A press has moved once it's more than seven pixels from where it began. It's a **drag** if it has begun to carry, bend or turn something. So a tap, a press on empty water, a pull at what's held by its tie, the keys and Swim aren't drags, but moving what's tied in the Workshop is. A drag ends when it's let go or canceled, or by taking out the toy, starting over, changing tricks or leaving the window. One whose toy was taken out may still catch a toy that's added before it's let go.

A tap never moves a toy. What's held moves only as the hand does, even if the page is scrolled under it. A held eel lies still within two seconds. If a wall keeps it from the hand, it stops trying after 0.8 seconds, until the hand moves more than five units. A swimming eel gets out of corners, and squeezed toys settle.

A double tap on another button spends no pulse. For half a second after a button is tapped or clicked, the tank and Tickle ignore presses within 50 pixels of that spot. A second finger may not be able to tickle.

### Light and current

A bulb's brightness rises in proportion to the difference between its whiskers, and is full at twelve volts. Voltages are read to a tenth of a volt, and are worked out again at once whenever something moves during a spark. Bulbs draw no current, so they don't dim each other.

The tank's circuit is a grid of 120 by 75 cells joined by resistors, with +60 V at the eel's head and −60 V at its tail. Current goes around glass, which reaches 3 units beyond a marble's rim and covers any spoon there. It favors metal, which conducts 300 times as well as water. The eel's skin insulates, so its curves steer the current, but spoons lie flat and carry current under it. The streams run from the head to the tail, even with the head by a wall, and there are none unless water or metal joins the two.

A whisker that's over glass or skin reads a blend of the water around it, and so does one in water that they wall in. Even there, a tank and its mirror images glow alike, to within one point. That's the tank as it lies, since a squirm or a drift isn't mirrored.

### Tricks

A trick is won when every bulb has its wish for a whole second, at the spark's full strength. The count starts again at any frame in which one hasn't. A sun needs 60% or more, and a moon 10% or less. What's tied stays put, for the keys and buttons too, though a tied eel still squirms. A trick's toys can't be taken out. Its count also starts again on return, and one that was just won starts afresh, with its star.

### The Workshop and tries

The Workshop begins with only a loose eel. It has the toy box and no Swim, and nothing is won there. Copy to Workshop, in each of the page's other tabs, copies the tank as it lies, and doesn't ask before it replaces what's there.

A bulb can have a sun, a moon or no wish, and can float, swivel or be tied. A wish ties a floating bulb, and floating removes its wish. The eel, spoons and marbles are tied or loose. Ties show, and stop drift, but the maker can move and turn anything. A bulb that swivels needs room for a whole turn, so it's kept 42 units from the walls.

Try it is refused if no bulb has a wish, or if a full spark with the eel still would already grant them all. It costs no pulse, and starts no spark. Start over returns to the try's start. Back to Workshop, opening another of the page's tabs or reloading ends the try, and leaves the Workshop as it was. Pressing the Workshop's tab does nothing then, since it's the open one.

### Own tricks

Every own trick was won by its maker from exactly the start that's kept, and follows every rule of the six. Their tabs come after the Workshop's, and Next leads through them after Finale. Delete asks first, and removes a trick with its star and tank. There's room for eight, and a ninth has to be won again, since getting to Delete ends the try.

Keep it takes a name of up to 20 characters, trimmed, that no tab has. Typing it works none of the page's keys. Characters are counted as they're seen, and a longer name is refused, and not cut short. A name that's blank, or shows nothing, becomes the lowest free "My trick N".

Names are the same if they differ only in case, in the length of a run of spaces of any kind, or in characters that show nothing. Those are the ones that Unicode calls ignorable, which include the joiners inside an emoji. Letters that only look alike differ. A trick that's already kept under such a name stays.

### Start over and Undo

Start over resets only the open tank. It and Copy to Workshop can be undone, and a further Start over doesn't lose the tank that Undo would bring back. Undo brings back a win with its tank, and leaves Swim off.

The offer ends when it's used, or when the child moves, turns, adds or takes out something, or changes a wish or a tie. Changing tricks, Try it, Back to Workshop and a reload end it too. It outlasts a tickle, Swim, a tap, picking a toy, pulling at what's tied, and the Q and E keys on a marble, which can't be turned.

### Saving

Free play, the Workshop and each unfinished trick stay as they were left, through a change of tricks and through a reload. What floats or swims may come back as it was at the last touch. The browser also keeps the stars, the sound switch and the pulses, even one that a drag has just spent. A reload opens the trick that was open, with Swim off.

Tanks from before there was a Workshop still open. A saved tank that can't be read, or that breaks the tank's rules, starts afresh. Such an own trick is left out, and the rest hold. So is one that was kept under older readings, if a tickle alone now wins it.

If the browser refuses to save a star, the sound switch, a tank or the pulses, play goes on, and one warning stays for as long as any is unsaved. Once there's room, the next tickle or the end of the next drag saves them all. Keep it is refused while the browser won't save.

### Several browser tabs

Browser tabs play apart, and a reload takes what was saved last. So if the same tank is changed in two, only the later one is kept, and Copy to Workshop and Undo count as changes. A tab that nobody touches overwrites no other's work, and nor does tickling or passing through a tank that another has changed since. A tank or pulses that were refused give way to any that another tab has saved since the refusal. The open trick and the pulses are those of the tab that was touched last. Each has its own eel, so with two of them a reload can bring pulses back, and skip a nap.

No browser tab loses a trick that another kept, or revives one that it deleted. It sees what others have kept or deleted when it reloads, keeps or deletes. Until then it can still play a trick that's been deleted, but saves no tank or star for it. If two fill the last place within a few milliseconds, both tricks stay.

### The screen and the sound

On a phone the tank stands upright. The whole tank, the pulses and Tickle show together in windows from 568 by 320 up, either way round, though very large text or zoom may push Tickle out of sight. On a small phone the trick's card is under the tank, so its task lies over the tank until the first touch, and so does a win. Touches go through both.

Picking a toy, dragging or winning never moves or resizes the tank on the screen. So a trick's card that's above the tank has a fixed height, and with large text its words scroll. The page gets no shorter until another trick is opened or the window changes, which can leave some empty room at its foot.

What's under a voltage tag stays visible. The tag steps back from toys if there's room, and otherwise they show through it. Each wish sits on its own bulb, with a ring of that bulb's color.

When the browser asks for reduced motion, the decoration holds still, and there's no squirm, ripple or confetti, so a tickle lights the bulbs steadily. The eel still looks pleased and giggles, it can be dragged and can swim, and the bulbs still drift and bob in its wake.

A tickle, an empty eel, a flaring bulb and a win each have their own notes. With the sound off, nothing plays. Turning it off, here or in another browser tab, stops a tune that has begun.

## The code

All of it is in site/src, apart from the one script in site/test. In the code, a **room** is whatever can be open: Free play, a trick, the Workshop, a try or an own trick.

| Where | What |
|-|-|
| app.stet | The page's outline, and the claims on who may call what |
| rules/ | The physics and the tricks, with no vars or views. Start at tank.stet. solver.stet and shelter.stet run as Wasm |
| rules/room.stet | The kinds of room. start.stet judges a try's start, and own.stet names a kept one |
| play.stet | The open room, its tank and the attempt to win it. The next four files change them through this one |
| touches.stet | Tickling, dragging and editing |
| rooms.stet | Going from room to room, and keeping or deleting a trick |
| undo.stet | Start over and Undo |
| frame_loop.stet | What happens in each frame |
| picking.stet, screen.stet, speech.stet | What's picked, how the tank is shown, and what the eel is saying |
| autosave.stet | When things are saved, and tried again. Start here for saving |
| saves.stet | The saved tanks, pulses and own tricks. drawer.stet is one key of storage, and rules/snapshot.stet writes and checks a tank. progress.stet has the stars |
| sound.stet | The tunes and their switch. They go out through the port in speaker.stet |
| paint/ | The canvas's pictures. Start at scene.stet |
| views/ | The markup, and the pointer's handlers, which ask double_tap.stet which presses to ignore. keys.stet has the keys |
| helpers.tests, rules/helpers.tests | What the page's tests share, and what the rules' tests share |

The page uses Stet's look, icons, tabs, dialog, tooltips and shortcuts. It leaves out these parts:

- extra/gestures merges all fingers into one pan or zoom, where here one finger holds one thing.
- Toasts aren't needed, since the eel speaks for itself, a trick's lesson should stay until it's been read, and Undo has a place of its own. Nor may anything over the tank catch a touch.
- extra/undo keeps a history of every change, where here there's one offer that any change ends.
- A `storage.slot` would keep the tanks and the pulses the same in all the browser's tabs.
- `storage.records` saves a moment later, and Keep it has to know at once whether the browser refused.
