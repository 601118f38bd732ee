// One key of the browser's storage, which other tabs may write too.

// What to do if another tab has saved here since this one last looked.
pub type Clash = overwrite | give_way

type Outcome = saved | gave_way | refused

// `text` is what this tab last read or wrote here. `unsaved` is a later text, which the browser
// refused.
pub type Drawer { key: Text, pub readonly text: Text?, unsaved: Text? = none }

pub fn Drawer.open(take key: Text) -> Drawer { Drawer { text: Storage.get(:local, key), key } }

pub fn Drawer.has_unsaved(self) -> Bool { @unsaved is not none }

// If the browser won't save, play goes on, and the text waits for `retry`.
pub fn Drawer.put(edit self, take text: Text, clash: Clash) {
  @unsaved = none
  match @write(text, clash) {
    :saved => @text = text
    :gave_way => {}
    :refused => {
      @unsaved = text

      // The refused text is later than what's there now, so a retry may replace that.
      @text = Storage.get(:local, @key)
    }
  }
}

fn Drawer.write(self, text: Str, clash: Clash) -> Outcome {
  if clash == :overwrite {
    return if Storage.set(:local, @key, text) { :saved } else { :refused }
  }

  if Storage.set_if_unchanged(:local, @key, @text, text) { return :saved }
  if Storage.get(:local, @key) == @text { :refused } else { :gave_way }
}

// Whatever another tab has saved since the refusal is later still, and so it stays.
pub fn Drawer.retry(edit self) {
  if @unsaved.take() is some(text) { @put(text, :give_way) }
}

pub fn Drawer.drop_unsaved(edit self) { @unsaved = none }
