// The controls that are for the grown-up. The baby takes no notice of them.
import icons { Icon }
import ./focus
import ./play
import ./rhythm { Pace }
import ./settings

// The big button is the one that ends a nap.
fn begin_nap() {
  play.nap()
  focus.big_button_and_scroll_to_it()
}

pub view Toolbar(on.open_book) {
  // Space works these buttons for someone who has tabbed to one. After a click, it's for cheering.
  <div
    class="toolbar"
    on.keydown={event.stop_propagation()}
    on.click={if event.click_count > 0 { focus.big_button_and_scroll_to_it() }}
  >
    <div class="segmented" role="group" aria-label="Pace">
      for pace in Pace.all {
        <button aria-pressed={settings.pace == pace} on.click={settings.choose_pace(pace)}>
          {pace.label}
        </button>
      }
    </div>
    <button
      class="ghost"
      aria-label="Sound"
      aria-pressed={settings.has_sound}
      on.click={settings.toggle_sound()}
    >
      <Icon name={if settings.has_sound { icons.volume_2 } else { icons.volume_x }}/>
    </button>
    // With `disabled`, this would drop the focus if it had it as the baby dozed off.
    <button class="ghost" aria-label="Nap" aria-disabled={not play.is_awake} on.click={begin_nap()}>
      <Icon name={icons.moon}/><span class="wide-only">"Nap"</span>
    </button>
    <button class="book" aria-label="Baby book" on.click={on.open_book()}>
      <Icon name={icons.book_heart}/><span class="wide-only">"Baby book"</span>
    </button>
  </div>
}
