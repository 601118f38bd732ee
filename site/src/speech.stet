// What the eel is saying. It asks to be tickled until it has something else to say.

pub var words: Text? = "Tickle me!"

pub action say(words: Text) {
  restart if running

  @words = words
  await sleep(1800ms)
  @words = none
}

pub fn hush() { @words = none }
