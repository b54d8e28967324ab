import notices
import widgets/dialog
import widgets/toasts
import ./baby/baby
import ./teaching/diary
import ./teaching/game
import ./ui/baby_book { BabyBook }
import ./ui/arrival { Arrival }
import ./ui/cheer_button { CharmMeter, CheerButton }
import ./ui/choices
import ./ui/copy_link { BrowserCopier, Copier }
import ./ui/erasing
import ./ui/focus
import ./ui/lesson { Lesson }
import ./ui/page_height
import ./ui/play
import ./ui/rhythm
import ./ui/saving
import ./ui/settings
import ./ui/sound { Speaker, WebAudio }
import ./ui/stage { Stage }
import ./ui/strip { Strip }
import ./ui/toolbar { Toolbar }
import ./ui/welcome { Welcome }
import ./ui/wriggling

with Speaker = WebAudio {}, Copier = BrowserCopier {}

// The page can't steer the baby. These leave just one route from the dice to the record, and the
// claims in ui/wriggling.stet and ui/play.stet say what happens along it.
claim never uses Random except [baby.Baby.pick]
claim never uses baby.Baby.pick except [wriggling.pass_time]
claim never uses rhythm.Beat.advance except [wriggling.pass_time]
claim never uses play.land except [wriggling.pass_time]
claim never uses game.Game.make except [play.land, diary.Diary.replay]

// A swing is only dropped along with its baby, for a new one, another tab's or a link's.
claim never uses rhythm.Beat.at_rest except [play.swap_baby, wriggling.first_beat]

// Nor can the page teach the baby. Only the big button and the space bar cheer it.
claim never uses game.Game.cheer except [play.press, diary.Diary.replay]
claim never uses play.press except [CheerButton, press_space]

// Only the player chooses a trick, on the lesson card.
claim never uses game.Game.choose except [play.choose, diary.Diary.replay]
claim never uses play.choose except [choices.Choices]

// A baby is only replaced by a saved one, after a yes, or by a link's when that erases nobody.
claim never uses play.swap_baby except [
  saving.adopt,
  erasing.erase_if_unchanged,
  erasing.admit_guest,
]

claim never uses erasing.admit_guest except [
  erasing.erase_if_unchanged,
  erasing.admit_if_nothing_is_lost,
]

claim before erasing.erase_if_unchanged(_, _) { dialog.confirm returned true }

// The baby is only written by `save`, which first looks for a save that this tab hasn't seen.
claim never uses saving.write except [saving.save]
claim never uses Storage.set except [saving.write, settings.choose_pace, settings.toggle_sound]

// Every sound is a note, which is where the sound is turned off.
claim never uses Speaker.play except [sound.note]

// Space is the big button, wherever the focus is, unless a control keeps the key for itself.
fn press_space(event: KeyEvent) {
  if event.key != " " { return }
  event.prevent_default()
  if not event.repeat { play.press() }
}

view Page() {
  var is_book_open = false

  fn open_book() {
    play.nap()
    @is_book_open = true
  }

  fn close_book() {
    @is_book_open = false
    focus.big_button_and_scroll_to_it()
  }

  fn show_the_baby() {
    close_book()
    Window.scroll("html", 0, 0)
  }

  <main
    class="light"
    class.reading={@is_book_open}
    style.--skin={play.profile.skin.color}
    style.--min-height="{page_height.minimum}px"
    on.keydown={press_space(event)}
  >
    <header><h1>"Those Are Your Feet"</h1><Toolbar on.open_book={open_book()}/></header>
    <div class="floor" class.newborn={play.phase == :newborn}>
      <div class="nursery">
        <Stage/>
        <div class="cheering">
          <CharmMeter/>
          <CheerButton/>
          <p id="verdict" role="status">
            if play.verdict is some(verdict) {
              {verdict.words(play.name)}
            } else {
              <span class="wide-only">"Or press the space bar."</span>
            }
          </p>
        </div>
        <Strip/>
      </div>
      if play.phase == :newborn { <Welcome/> } else { <Lesson on.open_book={open_book()}/> }
    </div>
    if @is_book_open {
      <BabyBook on.close={close_book()} on.new_baby={show_the_baby()}/>
    }
    <Arrival on.arrive={show_the_baby()}/>
    <dialog.ConfirmDialog/>
    // A notice's button keeps the space bar. The list, where a click leaves the focus, doesn't.
    <toasts.ToastList
      class.raised={not notices.all.is_empty()}
      on.keydown={if not event.target_is_self { event.stop_propagation() }}
    />
  </main>
}
