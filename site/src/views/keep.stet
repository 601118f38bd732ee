// Keep it, and the dialog that asks for the trick's name.
import icons { Icon }
import widgets/dialog { Dialog }
import ../rooms
import ../rules/own { Refusal, longest_name, most_tricks }
import ../saves

pub view KeepButton() {
  var is_asking = false

  <button
    class="primary"
    on.click={
      saves.look_again()
      @is_asking = true
    }
  >
    <Icon name={icons.bookmark}/>
    "Keep it"
  </button>
  if @is_asking {
    <Dialog class="keep" aria-label="Keep your trick" on.close={@is_asking = false}>
      <h2>"Keep your trick"</h2>
      // There's no use in thinking of a name then.
      if saves.own_tricks.size >= most_tricks {
        <p class="refusal" role="alert">{Refusal.no_room.reason()}</p>
        <footer><button class="primary" on.click={@is_asking = false}>"OK"</button></footer>
      } else {
        <NameForm on.cancel={@is_asking = false}/>
      }
    </Dialog>
  }
}

view NameForm(on.cancel) {
  var name = ""
  var refusal: Refusal? = none

  fn keep() {
    rooms.keep(@name) catch why {
      @refusal = why
      return
    }

    Window.focus("tank")
  }

  <form on.submit={keep()}>
    <label>
      "Name"
      <input autofocus autocomplete="off" value={edit @name} on.input={@refusal = none}/>
      <small>"Up to {longest_name} characters, or leave it blank."</small>
    </label>
    <p class="refusal" role="alert">{@refusal?.reason() else ""}</p>
    <footer>
      <button type="button" on.click={on.cancel()}>"Cancel"</button>
      <button class="primary">"Keep"</button>
    </footer>
  </form>
}
