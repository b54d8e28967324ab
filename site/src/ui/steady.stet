// Keeps the browser from scrolling the page by itself, which would move the big button.
import browser

// How far down the page the screen reaches, if it's scrolled. The page is kept at least this tall,
// since a browser scrolls back from the end of one that shrinks.
pub var reach = 0.0

fn measure() {
  @reach = if window.scroll_y > 0.0 {
    // A phone lets the page be pulled past its end, which mustn't make it any taller.
    min(window.scroll_y + F64(window.inner_height), F64(document.document_element.scroll_height))
  } else {
    0.0
  }
}

// This hears scrolls too. A listener for those alone would move every page test to Chromium.
task follow_scrolling {
  loop {
    _ = await Window.wait_for_input(false)
    measure()
  }
}

task follow_resizing {
  loop {
    width = Window.size().0
    await Window.wait_for(["resize"])

    // A phone that's turned has a new layout, which may end far above the old one.
    if Window.size().0 != width {
      @reach = 0.0
      await next_draw()
    }

    measure()
  }
}

// Window.focus would scroll to the button.
pub fn focus_the_big_button() {
  if document.get_element_by_id("cheer") is some(button) { button.focus(prevent_scroll: true) }
}
