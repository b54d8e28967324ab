// Keeps the page from shrinking under the screen. The browser would then scroll it, which would
// move the big button.
import browser

// How far down the page the screen ends, in pixels, or 0 if the page isn't scrolled.
pub var minimum = 0.0

fn measure() {
  @minimum = if window.scroll_y > 0.0 {
    // A phone lets the page be pulled past its end, which mustn't make it any taller.
    min(window.scroll_y + F64(window.inner_height), F64(document.document_element.scroll_height))
  } else {
    0.0
  }
}

// This hears scrolls too. A listener for those alone would move every page test to Chromium.
task follow_scrolling {
  loop {
    _ = await Window.wait_for_input(false)
    measure()
  }
}

task follow_resizing {
  loop {
    width = Window.size().0
    await Window.wait_for(["resize"])

    // A phone that's turned has a new layout, which may end far above the old one.
    if Window.size().0 != width {
      @minimum = 0.0
      await next_draw()
    }

    measure()
  }
}
