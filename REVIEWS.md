# Reviews

## 2027-01-09, at 2a675df

Two small bugs, both in opening a link. I found no wrong count, no lost play and no panic.

**What I tried,** all on the built page in Chromium:

- 88 links of 1 to 9,000 wriggles, against a separate model written from README.md. The knack, the
  charm and every figure in the book agreed, and copying gave the same link back. The names had
  emoji, Arabic, markup and invisible characters. The longest links opened in under a second.
- Three games of 300 wriggles or so, cheered at random. No step of the way shown was scolded, each
  press made one cheer, each baby dozed after 100 movements, and the books matched the model.
- Good, damaged and repeated links, pasted during play, over the book and over each question. Also
  a link in a background tab, with a query, with Back and Forward, and with a second window open.
- Storage that's full, blocked or damaged, a clipboard that refuses or never answers, a held Enter,
  dark mode, phone sizes, and a printout of three sheets. I didn't listen to the sound.

### Bugs

**1. A link hides the news that the saved baby couldn't be read.**

- Input: set the storage's "baby" to `{"profile":{"typed_name":"Ada"},"diary":{"moves":["lift","stra`
  and open `/#fair-426f-usY-1424189974`.
- Right answer: the page says that the saved baby couldn't be read, and that the save is still kept,
  as it does at the plain address. The ticket in 0f176ff has "If the page drops my play or can't
  read it, it tells me", and README.md says that a link sets such a save aside "as usual".
- What it did: it said only "Bo has come to play.", asked nothing and saved Bo. A reload says
  nothing either. The old text is in "baby.unread", but Ada's owner never hears what became of her.

**2. The space bar goes dead if a link is pasted over "Start again with a new baby?"**

- Input: in a browser with nothing saved, press "Baby book" and then "New baby". With the question
  open, paste `/#fair-426f-usY-1424189974` into the address bar. Then press space. The same happens
  in a browser that has a baby, if the link is to that same baby.
- Right answer: space wakes Bo, as it does after any other arrival. TICKET.md has "play goes on as
  usual", and the page says "Or press the space bar."
- What it did: Bo came, but three presses of space did nothing. The focus was on the toolbar itself,
  and on none of its buttons. A click on "Wake up" brought the key back. A notice also stayed up:
  "This page changed before you could answer “Start again with a new baby?”"

### For the owner to decide

- **A link asks before it replaces a baby,** where TICKET.md has it go straight there. That seems
  right to me. But the question doesn't say which baby is older, so an old link to the same baby
  asks only "Replace Ada with Ada from the link?", and a yes erases the later play for good.
- **A yes can't succeed while another window is playing.** With Bo awake in one window, open a link
  in a second, wait two seconds and press "Replace". It says "Nothing was erased", and the link has
  gone from the address, so it has to be fetched again.
- **A link that's shown to be copied by hand doesn't follow the book.** With the clipboard refused,
  press "Copy link" for Ada, and replace her with Bo in another window. "The Book of Bo" still
  offers Ada's link. "Link copied." likewise stays up as another window plays on.
- **A hand-made link with a good checksum can hold what the page couldn't have made,** though
  TICKET.md refuses what no baby could have done. `/#deep-416461-uTs-1937167658` chooses a trick
  before the toe grab, and is let in, as README.md says. So is a name of 3,000 letters, though only
  16 can be typed. On a phone, its greeting covers the baby and the button.
- **With storage full, a yes doesn't last.** The page says "Ada has come to play." beside "Your
  changes couldn't be saved on this device.", and a reload brings Bo back.
