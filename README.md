# The Eel's Party Lights

Bend an electric eel through a tank of drifting bulbs, which glow according to how they lie in its field. It's a toy for a curious child, drawn on a 2D canvas and written in Stet. Stet's pages are experimental, and this one has been tried only in Chromium.

    stet run --watch    # serves it at http://127.0.0.1:8080, and needs Node 22.15 or later
    stet test           # the page's tests need Chromium
    stet prove
    stet release        # writes the site to site/dist

## How to play

- **Tickle the eel** by tapping it, or with the button or the T key. It sparks for six seconds.
- **Drag its head or tail** to bend it, or its middle to carry it. Or switch on Swim, and watch the bulbs tumble in its wake.
- **Drag bulbs, spoons and marbles.** Turn a bulb by a whisker, and a spoon by the tip of its handle.
- **Look closer.** The meter gives the voltage at each whisker. Current shows the paths through the water, and Voltage shows lines of equal voltage, five volts apart.
- **Try the six party tricks.** Each is a small puzzle about one of the rules. The browser remembers which are done, and whether the sound is off.

The ? button lists the keys. On a phone the tank stands upright.

## The rules that it keeps

**Each tickle spends exactly one pulse, and an empty eel must rest.** It stores five. After the last spark it naps for five seconds, and wakes up full.
- Proved: a tickle succeeds just when there's a pulse, and takes one. A refused tickle changes nothing. Waiting never costs a pulse or starts a spark, and pulses come back only after the whole nap, at any frame rate. Rearranging the tank doesn't refill the eel.
- Only tested: that one tap, click or key press makes one tickle, and that a drag makes none.

**A bulb's brightness follows the voltage difference between its whiskers.** It rises in proportion, and is full at twelve volts. Voltages are read to a tenth of a volt.
- Proved: a bulb is dark just when its two readings are equal, and a wider difference is never dimmer. The glow is the difference's share of twelve volts, to within one percent. The readings are the voltages at the bulb's two ends, and there's no glow without a spark.
- Only tested: finding those ends and the voltages there, and that the meter and the picture show the glow.

**Current goes around glass, and favors metal.** The tank is a grid of 120 by 75 cells joined by resistors, which is solved again whenever something moves during a spark.
- Proved: no current enters or leaves a cell of glass. Between cells of water or metal, it runs from the higher voltage to the lower. A link into metal conducts better than one into water, and a link within metal at least a hundred times better again.
- Only tested: which cells a marble or a spoon fills, and that the solver finds the right voltages. It's compared with a circuit that was worked out by hand, and with the balance of currents in generated tanks. That the streams bend round marbles and crowd into spoons is tested too.

**A trick is won when every bulb has its wish for a whole second.**
- Proved: a bulb is happy just when the spark is at full strength, and its glow is 60% or more for a sun, or 10% or less for a moon.
- Only tested: the counting of that second, that each trick can be won by dragging, and that none is won by a tickle alone.

The bending of the eel, its wake and the bulbs' drift are only tested. The sounds and the reduced-motion setting aren't tested.

## Choices where the brief is silent

- A tickle during a spark spends a pulse, and starts the spark afresh. Pulses come back only by a nap, so an eel that isn't empty doesn't recharge. Reloading the page brings a new eel.
- The eel's skin insulates, so its curves steer the current. Spoons lie flat, and carry current under it.
- Bulbs draw no current, so they don't dim each other. A whisker that's over glass or skin reads a blend of the water around it.

## The code

All of it is in site/src.

| Where | What |
|-|-|
| rules/ | The physics and the tricks, with no vars or views. Start at tank.stet. solver.stet runs as Wasm |
| play.stet | The page's state, and its frame loop |
| paint/ | The canvas's pictures. Start at scene.stet |
| views/ | The markup, and the pointer's handlers |

The page uses Stet's look, icons, tabs, dialog, tooltips and shortcuts. It leaves out extra/gestures, which merges all fingers into one pan or zoom, where here one finger holds one thing. It leaves out toasts too, since the eel speaks for itself and a trick's lesson should stay until it's been read.
