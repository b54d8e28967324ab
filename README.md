# Those Are Your Feet

This is a game about cheering at the right instant. A baby lies on a rug, trying small arm, hip and
knee movements at random, and all that you can do is cheer. With good timing you'll build a kick
into a flagpole, a tuck, a reach and at last a toe grab, usually in five to ten minutes. After the
toes, there are five party tricks to teach. The baby book keeps the skills, along with the habits
that you taught by accident, and a link hands a copy of the baby to another browser.

## Running it

The game is a web page of HTML and SVG, written in Stet. Stet's pages are experimental, and this one
has only been tried in Chromium.

    stet run --watch    # This serves it at http://127.0.0.1:8080, and needs Node 22.15 or later.
    stet prove          # This proves the claims.
    stet test           # This runs the tests, some of them in Chromium.
    stet test --scripts # This also runs test/high_contrast.py, which needs Python 3.10 or later.
    stet release        # This writes the site to site/dist.

## An example

Run `stet run --watch`, and open this link in a browser that has no baby yet:

    http://127.0.0.1:8080/#deep-416461-usuYbuoYosYfusuYbuoYosYfusuYbuoYosYf-1917381231

1. The page says "Ada has come to play." She has just grabbed her toes, and then flopped.
2. Press **Baby book**. It says "27 wriggles and 9 cheers so far". Close it again.
3. Press **Drowsy** and then **Wake up**. A second later, before she moves, press **Cheer!**
4. The page says "A beat late. “Flop” got more than the toe grab." A notice adds "New habit: The
   dramatic flop", which is now in her book.

## How to play

Name your baby and press **Start with a kick**. Then press **Cheer!** or the space bar just after a
movement that you'd like to see again. A late cheer teaches the wrong movement, and constant
cheering loses its charm.

The lesson card shows the skill to teach, the baby's *knack* for it, and its *likeliest way there*,
step by step. A gold caption means that the baby has just shown the skill, and a dashed one means a
step of the way that isn't steady yet. Both are worth a cheer. Each cheer gets a verdict on its
timing, and the strip under the rug shows where its credit went.

The other controls set the pace and the sound, start a nap and open the book. None of them teaches
anything. The baby is saved in the browser, and dozes off after 100 movements without a cheer. The
big button wakes it again.

## The rules

### Pressing the big button

- One click, tap or key is one press, even if the key is held down. The space bar presses the big
  button, unless you've tabbed to another button, in which case it works that one.
- A press wakes a baby who isn't awake. For half a second after a waking, or after "Start with a
  kick", a press is no cheer. It costs no charm, gets no verdict and doesn't start the half second
  again. Each press after that is one cheer.
- The verdict is never "Oops" or "A beat late" if the latest movement is a step of the likeliest way
  there, steady or not, as that was shown just before the press. Such a step is called a detour
  instead, though a cheer for one can still be "Too soon!"

### How the baby moves

A pose is a notch for each of three joints. The arm is at the *mouth*, at the *ear*, *up* or *out*.
The legs are *flat*, *low*, *high* or *tucked*. The knees are *bent* or *straight*. The baby starts
out *lying flat*, with its arm at its ear, its legs flat and its knees bent. A *movement* is one of
these moves, from one pose.

| Move | What it does | When the body allows it |
|-|-|-|
| Arm out | takes the arm a notch outward | unless it's out |
| Arm in | takes the arm a notch inward | unless it's at the mouth |
| Legs up | raises the legs a notch | from flat or high with bent knees, or from low with straight ones |
| Legs down | lowers the legs a notch | unless they're flat |
| Bend | bends the knees | if they're straight |
| Stretch | straightens the knees | if they're bent |
| Flop | ends lying flat, arm and all | unless the legs are flat |

### How the baby learns

- The baby has a liking for each movement in each of its 32 poses. A movement's chance is in
  proportion to (100 + liking)⁴.
- A movement counts as made once it has *landed*, on the first frame from 0.15 seconds after it
  starts, at every pace. That's the frame in which its limbs reach their place, though they go on
  settling. Its caption, its place in the strip, its note and any lesson that it passes come then.
- A cheer with full charm adds 100, 70, 40 and 20 to the last four movements, latest first. The
  other movements from those poses lose half as much, down to 0, and every other pose is left alone.
  Credit stops at a repeated pose. If the baby was in one pose twice, the earlier visit and all
  before it get nothing, since two choices in one pose can't both get likelier.
- Charm runs from 0 to 10, and scales the credit. A cheer costs 3, and a movement that goes by
  without one brings back 2.
- Each time a liking is used, it loses 2% or a third of whatever is over 300, whichever is more. If
  the baby is going in circles, it loses a third instead, which lets bad habits be outgrown. Going
  in circles is repeating the movement before last, or one made since the baby last left lying flat,
  other than the one by which it left. Every loss is rounded down.

### Skills and habits

| Skill | The movements that show it | Within |
|-|-|-|
| Kick | Stretch with the legs off the rug, unless that's a toe grab | 4 |
| Flagpole | Legs up, from low to high | 6 |
| Tuck | Legs up, from high to tucked | 10 |
| Reach | whichever of Arm out and Legs up brings an arm that's out and tucked legs together | 16 |
| Toe grab | whichever of Arm out and Stretch ends with the arm out, and the legs tucked and straight | 20 |

One movement can be both a tuck and a reach, or both a reach and a toe grab. The *knack* for a skill
is the chance of showing it within that many movements of lying flat, if the likings stay as they
are. The lessons come in this order. One is passed by the first movement that shows its skill while
the knack is at least 60%, and a movement passes one lesson at most. Likings wear off, so a knack
can slip back under 60% after the card has said "Ready!"

| Habit | The movements that count as it |
|-|-|
| The thumb break | Arm in, from the ear |
| The important call | Arm in, from up |
| The royal wave | Arm in, from out |
| The plank | Stretch, with the legs flat |
| The can-can | Stretch, with the legs high |
| The invisible bicycle | Bend, with the legs low |
| The hedgehog | Bend, with the legs tucked |
| The heel thump | Legs down, from low |
| The drawbridge | Legs down, from high or tucked |
| The dramatic flop | Flop |

These are just the movements that get no closer to the toes. A habit goes in the book, once, when a
cheer credits one of its movements and leaves that with a chance of at least 60%, unless the
movement is closer to the trick that's chosen (below). It's "still a favorite" while any of its
movements has such a chance, and "since outgrown" otherwise. A habit is a habit even if the page
invited the cheer, so a starred kick can be the can-can, and a detour can teach one.

### Party tricks

A trick is a pose, and any movement that ends in that pose shows it.

| Trick | Arm | Legs | Knees |
|-|-|-|-|
| Sleepwalker | out | flat | straight |
| Water-skier | out | low | straight |
| Goalpost | up | high | straight |
| Thinker | at the mouth | high | bent |
| Pretzel | at the mouth | tucked | straight |

- Once the toe grab is learned, the lesson card offers these, and "Just the toes", which is chosen
  at first. Choosing clears the verdict. It isn't a cheer, doesn't wake the baby, start a nap or put
  off dozing, and leaves a movement under way alone.
- The chosen trick takes the lesson's place, and a movement that shows it goes by its name. Its
  knack is the chance of showing it within 20 movements of lying flat.
- A trick is learned, once, by the first movement that shows it and lands while it's chosen and its
  knack is at least 60%. It stays chosen, and lessons stay passed.
- A movement is *closer* if the fewest moves needed to reach the trick's pose goes down, where a
  flop is one move. A verdict calls that a step toward the trick, and a cheer notes no habit for it.
  Habits that are already in the book stay, and their counts include every movement.
- A movement that passed a lesson or learned a trick is right on time for that even after a switch,
  and its caption stays gold and keeps that name.
- The book counts each trick over the whole record, whatever was chosen. A trick that hasn't been
  shown yet has a faded picture of its pose.
- A save with no choice in it opens with "Just the toes". The page can't make a choice before the
  toe grab is learned, and one that an edited save or link puts there counts for nothing.
- For the thinker and the pretzel, the yellow shadow's arm is drawn in front of the baby, with its
  hand at the mouth, until the baby's own hand is there.

### Saving, and other tabs

- A save holds the name, the skin and a *diary* of every movement, cheer and choice. Each of those
  is saved at once. Another tab then takes up the baby, and naps if it was playing.
- A tab never overwrites play that it hasn't seen, unless two tabs save in the same instant. Then
  one cheer, movement or choice may be lost, with nothing said.
- A tab that can't save plays on, and its next save that fits holds all of its play. But if another
  tab saves first, the saved baby wins. This tab takes it up, not yet awake, as soon as it hears of
  it, or else in place of its own next save. It warns once that its play was dropped.
- A save that can't be read or played back gives a newborn, and is set aside in the browser's
  storage as "baby.unread" at the next save that fits. The welcome card says so until play starts,
  or until "New baby". Naming the newborn is a save, so a reload after that finds a good one and
  says nothing.
- If a link's baby takes the place of such a save, or of the newborn whose card tells of one, the
  save is set aside in the same way, and the page warns of it.
- Each of those two warnings is a notice that stays until it's dismissed, or until the next cheer.

### Sending a baby in a link

- Once the baby has made a wriggle, the book has "Copy link". If the browser won't copy, the book
  shows the link instead. The link holds the name, the skin and the diary, all after the "#". It
  holds neither the pace nor the sound.
- Opening a link, or pasting it into a tab that's showing the page, brings a copy of that baby,
  napping, and saves it. The book closes if it was open.
- A link that's cut short or damaged, has no wriggle, or tells of what no baby could have done
  brings nobody. A notice says so for ten seconds, or until the next link or cheer, and play goes
  on.
- Whatever comes of a link, the address goes back to the plain one at once, so neither a reload nor
  Back opens it again.

### Erasing a baby

- A browser keeps one baby, so "New baby" and a link both ask first. A baby is erased only after a
  yes, and only if it's still as it was when you were asked. It naps while you're asked, and a no
  leaves it as it was.
- A link asks nothing if the baby here is just the same as the link's, or is a newborn with no name,
  wriggle or cheer. A newborn's skin doesn't count, since "New baby" keeps that too.
- A link's question gives both babies' totals as they are when it opens, in the book's words, such
  as "Here: 45 wriggles and 12 cheers." and "In the link: 27 wriggles and 9 cheers."

### What you see and hear

- The Cheer button stays where your thumb is, whatever the page says and however it's scrolled. No
  waking, cheer, movement, lesson or choice scrolls the page, though starting a newborn and opening
  a link bring the baby into view. A card that shrinks leaves a gap below it, until the page is
  scrolled back up or changes its width.
- On any screen from 360 by 640 upright or 667 by 375 sideways, play begins with the baby, the
  button and the whole verdict in view together. A verdict about Pip, the baby who hasn't been
  named, takes three lines at most. A name of 16 Ws fits in the cards, the notices and the book.
- Notices keep to the bottom right corner, where they may cover the lesson card or the strip, but
  not the baby, the caption, the button, the verdict or the toolbar. A warning about another tab or
  a bad link can need more room than that, for the few seconds that it shares the corner with the
  notices of several new habits.
- Space does what enter does on each button outside the book, and none of them loses the focus.
  Each trick can be chosen by touch, mouse or keyboard, and space cheers after a click on one.
- In high contrast, every control can be seen, and so can whether it's on or chosen. The skins keep
  their own colors, and the knack's bar shows its mark and how full it is.
- While the book is open, a printout holds the whole book and nothing else.
- With the sound off, nothing sounds, and turning it off cuts short the notes already begun. If it's
  on but the browser has suspended it, the next press of the big button resumes it, without the
  notes that were missed.

## What is proved, and what is only tested

A proof covers every input, and a test covers only those that it tries. These limits apply to every
proof below.

- The proofs are about calls that finish. Only the baby's pick is proved never to panic.
- The proofs about the page rely on Stet's model of pages, which is experimental.
- No proof covers what's drawn or how it's worded, and none stops the page's own code from swapping
  the baby by a route that isn't named below. Both are only tested.
- Where the page is proved to *try to save*, the save can still fail for lack of room, or give way
  to another tab's.

**A cheer credits only movements made before it, and the most recent gets the most.**

- Proved: a cheer raises no liking but those of the last four recorded movements. Each one that's
  credited gets less than the one after it, and becomes likelier in its pose. The latest always gets
  something, unless the charm has run out. Other poses are left alone, and moving never raises a
  liking.
- Proved: the figures above for credit, charm and wear are exact, and the strip's points are what
  the cheers gave.
- Proved: a press records no movement. Nothing else can cheer, apart from playing back a save or a
  link.
- Proved: a movement lands as soon as its own clock reaches 0.15 seconds, and no sooner.
- Only tested: this clock starts at zero and keeps time, and the limbs arrive on that frame with no
  jump.

**Waking the baby never teaches it anything, and each press after the first half second is one
cheer.**

- Proved: a press cheers once if the baby is awake and half a second has passed since the time noted
  for its waking, and never otherwise. Waking notes the clock's time, and a press wakes only a baby
  who isn't awake.
- Only tested: nothing else changes that time, and one click, tap or key makes one press.

**The baby chooses from its learned preferences, and never knows the goal.**

- Proved: a newborn likes everything equally, and each move's share of the dice follows from its
  liking alone. The proofs trust Stet's random numbers to be fair. No liking passes 1,600, so a roll
  can't overflow.
- Proved: the baby's code can't call the code that knows the skills (see package.stet). A movement
  or a cheer changes the baby just as it would with no lesson or trick.
- Proved: the baby rolls once for each movement. As time passes, the page records just what was
  picked, and never rolls again, drops it or swaps it. Nothing else can roll the dice, and nothing
  else can record a movement, apart from playing back a save or a link (see app.stet).
- Checked each time that a movement is recorded: it starts from the pose that the baby is in.

**Choosing a trick never changes the baby, or what has already been learned or noted.**

- Proved: a choice changes nothing in the game but the choice, and no trick is chosen or learned
  before the toe grab. Once a lesson, a trick or a habit is in the book, no movement, cheer or
  choice changes it or its wriggle.
- Proved: on the page, choosing clears the verdict and tries to save. Up to that save, it leaves the
  nap, the dozing and a movement under way alone.
- Only tested: the same luck then gives the same movements on the page.

**The body, the skills, the tricks and the habits are as the tables above say.**

- Proved: each pose allows just the moves in the table, and each leads where it says. Just the
  movements listed count as each skill, trick and habit, and "closer" goes by the fewest moves.
- Proved: lessons are passed, tricks are learned and habits are noted just when the rules say,
  provided that the knack and the chances are right.
- Only tested, on random babies: the knack, the chances and the likeliest way there are right.

**Every count in the baby book matches the recorded movements.**

- Proved: the totals, each row of the table, the count of each skill, trick and habit, and each
  "First on" match the record. The table's rows add up to the total.
- Proved: the tricks have pages just when the toe grab is learned. "Learned on" is there just for
  what was learned, and names the wriggle that did it. A habit's wriggle and picture are of the
  movement that taught it, and "still a favorite" follows the rule above. The growth chart has one
  tick for each skill shown and each cheer, and no others.
- Only tested: the page shows those figures. Tests read the whole book back, for random games and
  long ones.

**A saved baby comes back as it was.**

- Proved: a diary reads back the same from JSON, and playing it back gives that very game, with its
  likings, charm, credit, lessons, choices, tricks and habits.
- Proved: the check on a diary refuses it just when no baby could have done what it says.
- Proved: the page tries to save after each movement, cheer and choice.
- Only tested: what it saves is the baby on the page, name and all, and reading a save applies that
  check and refuses nothing good. Reloading, opening an older save, sharing between tabs and all
  that becomes of an unreadable save are only tested too.
- Checked on every load: a diary that was let in does play back.

**A link brings the baby who was copied, or nobody.**

- Proved: reading the link of any baby who has made a wriggle gives that very baby, with its name,
  skin, likings, charm, chosen trick and book. The same link cut short at any place gives nobody.
- Proved: a baby that the page takes in isn't awake, and the page tries to save it. Copying a link
  doesn't save the baby or take up another.
- Only tested: the page writes the link from the baby that it shows, and takes in the baby that it
  read from the address. The refusal of a damaged or impossible link is only tested too, as are a
  link's length, its unchanging format, the address, the notices and the clipboard. A refused
  clipboard is tested with a fake one.

**A tab doesn't overwrite play that it hasn't seen.**

- Proved: the page looks at the storage before each write, and writes unless it finds a readable
  save other than the one that it remembers. There's no other route to a write.
- Proved: a tab that takes up another's save asks for the notice just when it has marked its own
  play as unsaved.
- Only tested: it remembers the right save, marks that play, takes up the other baby and shows the
  notice. Tests try each thing that saves, and two tabs whose storage fills and empties.

**A baby is erased only after a yes, and only as it was when you were asked.**

- Proved: "New baby" and a link each replace the baby only after a yes, and only if it still matches
  a copy that the page took earlier. A link needs no yes just when this tab's baby is the same as
  the link's, or has no name, wriggle, cheer or choice.
- Only tested: the yes is to the right question, the copy is taken as the question opens, the
  question's totals are those in each baby's book, and the tab first looks for a save that it
  missed.

**The page never calls a cheer a mistake, or late, when its latest movement was a step of the way
that the page was showing.**

- Proved: a step of the likeliest way, as that was just before the cheer, never gets "Oops" or "A
  beat late". It's called a detour in their place, and nothing else is called one.
- Proved: what a verdict names really did get the most, was about to land or had just gone by, as it
  says. While there's charm left, a cheer just after a movement that passed a lesson or learned a
  trick is right on time, whatever is chosen.
- Only tested: the page shows that same way, on random babies and in play.

**With the sound off, nothing sounds.**

- Proved: a note is sent to the speaker just when the sound is on, and there's no other route to it.
- Only tested, with a fake speaker: notes are cut short, and suspended sound is resumed. No test
  hears the real speaker.

**Everything else is only tested.**

- The layout is tested in Chromium on 72 sizes of screen, scrolling with random play on four, and
  choosing a trick by each hand on three.
- High contrast is tested by a script that reads the page's pixels at 1280 by 800, with Chromium's
  emulated forced colors, light and dark.
- Page tests cover the caption, the lesson card, the yellow shadow, the pace, dozing off, the
  keyboard, printing and the example above. No test splits a printout into sheets.
- Simulated parents show on 24 seeds that the game can be won, even after bad teaching, and that
  late, constant or no cheering does far worse. The parent who wins goes on to teach each trick
  within 600 movements, on at least 20 of those seeds. One test plays a whole game through the page.

## Known limits

- If a link that needs no question is pasted over "Start again with a new baby?", the space bar does
  nothing until "Wake up" is clicked.
- "Replace" erases nothing if another window plays on meanwhile, and the link has to be opened
  again.
- "Link copied.", or a link that's shown to be copied by hand, stays when another window changes the
  baby.
- With storage full, a link's baby doesn't outlast a reload. Once the warning is dismissed, nothing
  shows that saving still fails.
- A hand-made link can bring a name whose greeting covers the button on a phone. A hand-edited save
  can pass for a newborn.
- A swipe that starts on the button cheers, and so does a second finger.
- In high contrast, passed and unpassed lessons look alike on the ladder.

## The code

| In site/src/ | What's there |
|-|-|
| baby/ | The body, the preferences, the dice, the cheer's credit and the record. It knows nothing of the goal |
| teaching/ | Skills, tricks, habits, lessons, the coach's verdicts, the book's counts and the saved diary |
| teaching/proofs/, ui/proofs/ | The working for the proofs that a saved or sent game comes back. None of it runs |
| ui/ | The page's state, its drawings and its views, and what a link holds (link.stet) |
| page_tests/ | Tests that use the page as a person would |

In ui/, play.stet holds the baby and takes the player's presses, and wriggling.stet runs its clock.
saving.stet saves it and follows other tabs, erasing.stet replaces it, and warnings.stet tells of a
save that went wrong.

The page tests share the helpers in app.tests. Ada and the other games that tests start from are in
teaching/histories.tests, and the simulated parents are in teaching/parents.tests.

The page uses Stet's look, icons, dialogs, toasts and data table. It leaves out widgets/shortcuts,
since its one key needs no palette or help sheet, and has to ignore repeats. It leaves out
widgets/tabs, since the book is one page that can be printed. The tricks are plain buttons, like the
pace's, since a choice is a saved move in the game and not a panel to look at.
