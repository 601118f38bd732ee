// Words that lie over the top of the tank, and let touches through.
import ../autosave
import ../play
import ../rules/room { free_play }

pub view Notices() {
  <div class="notices">
    <div role="alert">
      if autosave.has_unsaved { <p class="unsaved">"This browser can’t save."</p> }
    </div>
    // This shows only where the card is out of sight. A screen reader has the card.
    <div class="headline" aria-hidden="true">
      if play.attempt.is_won() {
        <p class="won">
          <b>"You did it!"</b>
          if play.room is :trial(_) { " Keep it below." }
        </p>
      } else if play.room != free_play and not play.is_touched {
        <p>{play.room.task()}</p>
      }
    </div>
  </div>
}
