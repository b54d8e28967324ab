// The book's button that copies a link to the baby, and what came of that.
import browser
import icons { Icon }
import ./arrival { plain_address }
import ./link { fragment_for }
import ./play
import ./saving

// A test's browser never refuses to copy, so a test puts a provider that does in this one's place.
pub port Copier {
  write(text: Str) within 1m -> copied | refused
}

pub data BrowserCopier {}

pub BrowserCopier is Copier {
  fn write(self, text: Str) -> Copier.write {
    if await Clipboard.write(text) { :copied } else { :refused }
  }
}

type Outcome = untried | copied | refused(link: Text)

// Has the whole link in view and selected, ready to be copied.
fn offer(field: HTMLTextAreaElement) {
  field.scroll_into_view(block: :center)
  field.select()
  field.on_focus(_ => field.select())
}

pub view CopyLink() {
  var outcome = Outcome.untried

  action copy_link() {
    skip if running

    // Copying changes nothing about the baby, since whatever does is saved or swaps it.
    claim saving.save never called and play.swap_baby never called

    @outcome = :untried
    link = "{window.origin}{plain_address()}#{fragment_for(play.whole_baby())}"
    @outcome = if await Copier.write(link) is :copied { :copied } else { :refused(link) }
  }

  <button on.click={copy_link()}><Icon class="wide-only" name={icons.link}/>"Copy link"</button>
  <div class="outcome">
    <p role="status">
      if @outcome == :copied { "Link copied." }
    </p>
    if @outcome is :refused(link) {
      <label>
        "This browser wouldn't copy the link, so here it is to copy by hand."
        <textarea readonly autofocus rows="3" value={link} on.mount={offer(element)}></textarea>
      </label>
    }
  </div>
}
