// The row of tricks, and the card that says what the chosen one asks for.
import icons { Icon }
import widgets/tabs { Tabs }
import ../play
import ../progress
import ../rooms
import ../rules/judge { bright_enough, dark_enough, hold_length }
import ../rules/room { Room, free_play }
import ../rules/start { reason_for }
import ../saves
import ./keep { KeepButton }

// The arrow keys go from tab to tab here, so they mustn't also reach the tank.
pub view TrickTabs() {
  // On a phone a reload may open a trick that's far along the row, and Next is below the tank.
  task show_open_trick {
    restart on play.room

    Window.scroll_into_view("trick-{play.room.tab().key()}")
  }

  <div class="tricks" on.keydown={if event.key.starts_with("Arrow") { event.stop_propagation() }}>
    <Tabs
      id="tricks"
      aria-label="Party tricks"
      items={saves.tabs}
      selected={play.room.tab()}
      on.select={if value != play.room.tab() { rooms.begin(value) }}
    >
      view label(trick) {
        <span id="trick-{trick.key()}">{trick.title()}</span>
        if progress.is_done(trick) { <Icon name={icons.star} class="star" aria-label="done"/> }
      }
    </Tabs>
  </div>
}

// Its words can change at a win, or in the Workshop at a refusal. Only Free play's never do.
pub view TrickCard() {
  live is_won = play.attempt.is_won()

  <section
    class="panel trick"
    class.words-change={play.room != free_play}
    class.won={@is_won}
    aria-label="What to do"
  >
    <div aria-live="polite">
      <h2>
        if @is_won { "You did it!" } else { {play.room.title()} }
      </h2>
      if play.flaw is some(flaw) {
        <p class="refusal">{reason_for(flaw)}</p>
      } else {
        <p>
          {if @is_won { play.room.lesson() } else { play.room.task() }}
        </p>
      }
    </div>
    if play.room == :workshop {
      <button class="primary" on.click={try_it()}><Icon name={icons.play}/>"Try it"</button>
    } else if not @is_won {
      if play.room.has_goal() { <Wishes/> }
    } else if play.room is :trial(_) {
      <KeepButton/>
    } else {
      <button class="primary" on.click={go_on()}>
        <span>"Next: {next_room().title()}"</span>
        <Icon name={icons.arrow_right}/>
      </button>
    }
  </section>
}

fn next_room() -> Room { play.room.next(saves.tabs) }

// The button that was pressed is about to go, so the focus moves to the one that's needed next.
fn go_on() {
  rooms.begin(next_room())
  Window.focus("tickle")
}

// The tank takes the focus, and not Tickle, where a second press would cost a pulse.
fn try_it() {
  rooms.begin_try()
  if play.flaw is none { Window.focus("tank") }
}

view Wishes() {
  live bulbs = judge.wishers(play.tank)
  live happy = @bulbs.count(bulb => judge.is_happy(play.tank, bulb))

  <ul class="wishes">
    if @bulbs.any(bulb => bulb.wish == :bright) {
      <li><Icon name={icons.sun}/>"{bright_enough}% or more"</li>
    }
    if @bulbs.any(bulb => bulb.wish == :dark) {
      <li><Icon name={icons.moon}/>"{dark_enough}% or less"</li>
    }
  </ul>
  <div class="score">
    <span>"{@happy} of {@bulbs.size} happy"</span>
    <div class="timer"><div style.width="{play.attempt.held * 100 / hold_length}%"></div></div>
  </div>
}
