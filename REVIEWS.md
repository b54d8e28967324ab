# Reviews

## 2027-01-09, at 2a675df

Two small bugs, both in opening a link. I found no wrong count, no lost play and no panic.

**What I tried,** all on the built page in Chromium:

- 88 links of 1 to 9,000 wriggles, against a separate model written from README.md. The knack, the
  charm and every figure in the book agreed, and copying gave the same link back. The names had
  emoji, Arabic, markup and invisible characters. The longest links opened in under a second.
- Three games of 300 wriggles or so, cheered at random. No step of the way shown was scolded, each
  press made one cheer, each baby dozed after 100 movements, and the books matched the model.
- Good, damaged and repeated links, pasted during play, over the book and over each question. Also
  a link in a background tab, with a query, with Back and Forward, and with a second window open.
- Storage that's full, blocked or damaged, a clipboard that refuses or never answers, a held Enter,
  dark mode, phone sizes, and a printout of three sheets. I didn't listen to the sound.

### Bugs

**1. A link hides the news that the saved baby couldn't be read.**

- Input: set the storage's "baby" to `{"profile":{"typed_name":"Ada"},"diary":{"moves":["lift","stra`
  and open `/#fair-426f-usY-1424189974`.
- Right answer: the page says that the saved baby couldn't be read, and that the save is still kept,
  as it does at the plain address. The ticket in 0f176ff has "If the page drops my play or can't
  read it, it tells me", and README.md says that a link sets such a save aside "as usual".
- What it did: it said only "Bo has come to play.", asked nothing and saved Bo. A reload says
  nothing either. The old text is in "baby.unread", but Ada's owner never hears what became of her.

**2. The space bar goes dead if a link is pasted over "Start again with a new baby?"**

- Input: in a browser with nothing saved, press "Baby book" and then "New baby". With the question
  open, paste `/#fair-426f-usY-1424189974` into the address bar. Then press space. The same happens
  in a browser that has a baby, if the link is to that same baby.
- Right answer: space wakes Bo, as it does after any other arrival. TICKET.md has "play goes on as
  usual", and the page says "Or press the space bar."
- What it did: Bo came, but three presses of space did nothing. The focus was on the toolbar itself,
  and on none of its buttons. A click on "Wake up" brought the key back. A notice also stayed up:
  "This page changed before you could answer “Start again with a new baby?”"

### For the owner to decide

- **A link asks before it replaces a baby,** where TICKET.md has it go straight there. That seems
  right to me. But the question doesn't say which baby is older, so an old link to the same baby
  asks only "Replace Ada with Ada from the link?", and a yes erases the later play for good.
- **A yes can't succeed while another window is playing.** With Bo awake in one window, open a link
  in a second, wait two seconds and press "Replace". It says "Nothing was erased", and the link has
  gone from the address, so it has to be fetched again.
- **A link that's shown to be copied by hand doesn't follow the book.** With the clipboard refused,
  press "Copy link" for Ada, and replace her with Bo in another window. "The Book of Bo" still
  offers Ada's link. "Link copied." likewise stays up as another window plays on.
- **A hand-made link with a good checksum can hold what the page couldn't have made,** though
  TICKET.md refuses what no baby could have done. `/#deep-416461-uTs-1937167658` chooses a trick
  before the toe grab, and is let in, as README.md says. So is a name of 3,000 letters, though only
  16 can be typed. On a phone, its greeting covers the baby and the button.
- **With storage full, a yes doesn't last.** The page says "Ada has come to play." beside "Your
  changes couldn't be saved on this device.", and a reload brings Bo back.

## 2027-01-09, at 38ee118

Two more small bugs, both in how the page is shown. I found no wrong count, no wrong verdict and no
panic. The code hasn't changed since the review above, so its two bugs are still open.

**What I tried,** all on the built page in Chromium, and mostly where that review didn't look:

- 13 games of party tricks, of 600 wriggles each on a sped-up clock, with switches, naps and changes
  of pace at random moments. The knack, the way there, the captions, the strip, the charm and some
  1,400 verdicts agreed with a separate model, as did the tricks' counts after a reload. Each trick
  was learned in some game, and the baby's picks fitted its chances.
- Handing a baby of up to 9,000 wriggles between two windows, on a slowed processor too. Also a
  frozen tab, Back to a page that had missed 300 wriggles, and two windows acting in one instant.
- Two unreadable saves in a row, one with storage full, one damaged during play, and bad settings.
- Double clicks, long presses, two fingers, the space bar after 30 kinds of click, names typed by an
  input method, scrolling during play, screens down to 320 by 256, and high contrast.
- The sound, measured at the page's output: on, off, suspended, and turned off in another window.
  I didn't try a real phone, a screen reader or another browser.

*Ada's link* below brings her as she is in TICKET.md's case 2, just before its first cheer:
`/#deep-416461-usuYbuoYosYfusuYbuoYosYfusuYbuoYosYfSoos-3515204509`.

### Bugs

**1. If the page is scrolled to show the way there, a cheer can move the Cheer button away.**

- Input: open Ada's link at 1280 by 800. Her way has 11 steps, and the line that names the wobbliest
  is off the screen. Scroll down 80 pixels, which shows it along with the baby, the caption and the
  button. Click the middle of "Wake up", click again before she moves, and a second later click once
  more, all without moving the mouse.
- Right answer: the button stays put, and she gets two cheers. README.md has "The Cheer button stays
  where your thumb is, whatever the page says", which the ticket in a55590d says must hold.
- What it did: at the first cheer, the way became 3 steps and the page jumped back to the top. The
  button, which is 60 pixels tall, went 80 pixels down the screen, and the last click cheered
  nobody. At 1536 by 730, scrolled to the bottom, it went 178 pixels.

**2. In high contrast, the Sound button and the five skins can't be seen.**

- Input: open the page at 1280 by 800 with nothing saved and with `forced-colors: active`, as
  Windows' contrast themes set it. I emulated that in Chromium, in both light and dark.
- Right answer: every control can be seen. No ticket names high contrast, but the sound starts on,
  and that button is the page's only way to turn it off.
- What it did: while the sound is on, its button is white on white, or black on black, so the
  toolbar just has a gap. The row of skins is blank too. During play, so are the knack's bar and its
  60% mark, though the figure can still be read.

### For the owner to decide

- **A slip of the hand teaches the baby.** A double click on "Wake up" also cheers whatever came
  before the nap, however long ago. TICKET.md's Ada, at 27 wriggles, got "A beat late.", and the
  dramatic flop went in her book for good. On a phone, a swipe that starts on the button cheers as
  it scrolls, and two fingers cheer twice.
- **Once "Your changes couldn't be saved on this device." is dismissed, nothing shows that saving
  still fails.** With storage full, I dismissed it and played on to 39 wriggles. A reload gave 27.
- **A damaged save that's still JSON can pass for a newborn.** Change "diary" to "diarx" in Ada's
  save. She opens with her name, no wriggles and no word that the save couldn't be read. Its text is
  kept, as "baby.replaced". I got there only by editing the save.
