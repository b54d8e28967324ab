// What the page has to tell the player about a save that went wrong.
import widgets/toasts
import ./play

pub type Warning = unreadable_save | dropped_play

// The player may be in another tab, so a warning stays until it's dismissed or they cheer.
pub var raised = Set<Warning>()

pub fn raise(warning: Warning) { @raised.add(warning) }
pub fn dismiss_all() { @raised.clear() }

fn words_for(warning: Warning) -> Text {
  match warning {
    :unreadable_save =>
      "Your saved baby couldn't be read. The old save is still kept in this browser."
    :dropped_play =>
      "{play.name} carried on in another tab, so the play that couldn't be saved here was dropped."
  }
}

helper notice(warning: Warning) {
  task show {
    run while @raised.has(warning)

    _ = await toasts.show_with_button(words_for(warning), "OK", kind: :warning, duration: 0s)
    @raised.swap_remove(warning)
  }
}

live unreadable_save_notice = notice(:unreadable_save)
live dropped_play_notice = notice(:dropped_play)
