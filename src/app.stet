// The state of a game, and what the player can do. This module knows nothing about the screen.
import ./night { Night }

pub type App {
  pub readonly night: Night,
  pub readonly is_playing: Bool = false,  // whether the clock runs by itself
}

pub fn App.new() -> App { App { night: Night.new(:mild) } }

pub fn App.wait(edit self) {
  if not @night.is_over() { @night.pass_turn() }
}

pub fn App.toggle_play(edit self) { @is_playing = not @is_playing }
