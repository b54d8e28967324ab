# Those Are Your Feet

A baby lies on a rug, trying small arm, hip and knee movements at random. All you can do is cheer.
Cheer at the right instants, and you'll build a kick into a flagpole, a tuck, a reach and at last a
toe grab, usually in five to ten minutes. The baby book keeps the skills, along with the habits that
you taught by accident. After the toes, there are five party tricks to teach. A link hands
a copy of the baby to another browser.

It's a web page of HTML and SVG, written in Stet. Stet's pages are experimental, and this one has
only been tried in Chromium.

    stet run --watch    # serves it at http://127.0.0.1:8080, and needs Node 22.15 or later
    stet prove          # proves the claims
    stet test           # runs the tests, a few of them in Chromium
    stet release        # writes the site to site/dist

## How to play

Press **Cheer!** or the space bar just after a movement that you'd like to see again. A gold caption
means the lesson's skill, and a dashed one means a step toward it that isn't steady yet. The strip
under the rug shows where each cheer's credit went. The baby passes a lesson by showing its skill
while its *knack* for it is 60% or more. Likings wear off, so a knack can slip back under that.
"Ready" doesn't stick: a lesson needs the knack at the moment that its skill is shown.

Each cheer gets a verdict. It's never "Oops" or "A beat late" if the latest movement is a step of
the *likeliest way there*, steady or not, as that was shown just before the press. Such a step is
called a detour instead. A cheer for one can still be "Too soon!", and can still teach a habit.

The other controls set the pace and the sound, start a nap and open the book. None of them teaches
anything, and the space bar works any button that you've tabbed to. The baby is saved in the
browser, and dozes off after 100 movements without a cheer.

## How the baby moves

A pose is a notch for each of three joints. The arm is at the *mouth*, at the *ear*, *up* or *out*.
The legs are *flat*, *low*, *high* or *tucked*. The knees are *bent* or *straight*. The baby starts
out *lying flat*, with its arm at its ear, its legs flat and its knees bent. A *movement* is one of
these moves, from one pose.

| Move | What it does | When the body allows it |
|-|-|-|
| Arm out | takes the arm a notch outward | unless it's out |
| Arm in | takes the arm a notch inward | unless it's at the mouth |
| Legs up | raises the legs a notch | from flat or high with bent knees, or from low with straight ones |
| Legs down | lowers the legs a notch | unless they're flat |
| Bend | bends the knees | if they're straight |
| Stretch | straightens the knees | if they're bent |
| Flop | ends lying flat, arm and all | unless the legs are flat |

## How the baby learns

- The baby has a liking for each movement in each of its 32 poses. A movement's chance is in
  proportion to (100 + liking)⁴.
- A movement counts as made once it has *landed*, on the first frame from 0.15 seconds after it
  starts, at every pace. That's the frame in which its limbs reach their place, though they go on
  settling. Its caption, its place in the strip, its note and any lesson that it passes come then.
- A cheer with full charm adds 100, 70, 40 and 20 to the last four movements, latest first. The
  other movements from those poses lose half as much, down to 0, and every other pose is left alone.
  Credit stops at a repeated pose. If the baby was in one pose twice, the earlier visit and all
  before it get nothing, since two choices in one pose can't both get likelier.
- Charm runs from 0 to 10, and scales the credit. A cheer costs 3, and a movement that goes by
  without one brings back 2.
- Each time a liking is used, it loses 2% or a third of whatever is over 300, whichever is more. If
  the baby is going in circles, it loses a third instead, which lets bad habits be outgrown. Going
  in circles is repeating the movement before last, or one made since the baby last left lying flat,
  other than the one by which it left. Every loss is rounded down.

## Skills and habits

These tables, and that of the moves, are the game's rules.

| Skill | The movements that show it | Within |
|-|-|-|
| Kick | Stretch with the legs off the rug, unless that's a toe grab | 4 |
| Flagpole | Legs up, from low to high | 6 |
| Tuck | Legs up, from high to tucked | 10 |
| Reach | whichever of Arm out and Legs up brings an arm that's out and tucked legs together | 16 |
| Toe grab | whichever of Arm out and Stretch ends with the arm out, and the legs tucked and straight | 20 |

One movement can be both a tuck and a reach, or both a reach and a toe grab. The *knack* for a skill
is the chance of showing it within that many movements of lying flat, if the likings stay as they
are. The lessons come in this order. One is passed by the first movement that shows its skill while
the knack is at least 60%, and a movement passes one lesson at most.

| Habit | The movements that count as it |
|-|-|
| The thumb break | Arm in, from the ear |
| The important call | Arm in, from up |
| The royal wave | Arm in, from out |
| The plank | Stretch, with the legs flat |
| The can-can | Stretch, with the legs high |
| The invisible bicycle | Bend, with the legs low |
| The hedgehog | Bend, with the legs tucked |
| The heel thump | Legs down, from low |
| The drawbridge | Legs down, from high or tucked |
| The dramatic flop | Flop |

These are just the movements that get no closer to the toes. A habit goes in the book, once, when a
cheer credits one of its movements and leaves that with a chance of at least 60%, unless the
movement is closer to the trick that's chosen (below). It's "still a favorite" while any of its
movements has such a chance, and "since outgrown" otherwise. A habit is a habit even if the page
invited the cheer, so a starred kick can be the can-can, and a detour can teach one.

## Party tricks

A trick is a pose, and any movement that ends in that pose shows it.

| Trick | Arm | Legs | Knees |
|-|-|-|-|
| Sleepwalker | out | flat | straight |
| Water-skier | out | low | straight |
| Goalpost | up | high | straight |
| Thinker | at the mouth | high | bent |
| Pretzel | at the mouth | tucked | straight |

- Once the toe grab is learned, the lesson card offers these, and "Just the toes", which is chosen
  at first. Choosing clears the verdict. It isn't a cheer, doesn't wake the baby, start a nap or put
  off dozing, and leaves a movement under way alone.
- The chosen trick takes the lesson's place, and a movement that shows it goes by its name. Its
  knack is the chance of showing it within 20 movements of lying flat.
- A trick is learned, once, by the first movement that shows it and lands while it's chosen and its
  knack is at least 60%. It stays chosen, and lessons stay passed.
- A movement is *closer* if the fewest moves needed to reach the trick's pose goes down, where a
  flop is one move. A verdict calls that a step toward the trick, and a cheer notes no habit for it.
  Habits that are already in the book stay, and their counts include every movement.
- A movement that passed a lesson or learned a trick is right on time for that even after a switch,
  and its caption stays gold and keeps that name.
- The book counts each trick over the whole record, whatever was chosen. A trick that hasn't been
  shown yet has a faded picture of its pose.
- A choice is saved at once, as play is. So another tab takes it up, and naps if it was playing.
  Older saves open with "Just the toes". The page can't make a choice before the toe grab is
  learned, and one that an edited save or link puts there counts for nothing.
- For the thinker and the pretzel, the yellow shadow's arm is drawn in front of the baby, with its
  hand at the mouth, until the baby's own hand is there.

## Sending a baby in a link

- Once the baby has made a wriggle, the book has "Copy link". If the browser won't copy, the book
  shows the link instead. The link holds the name, the skin and every wriggle, cheer and choice, all
  after the "#". It holds neither the pace nor the sound.
- Opening a link, or pasting it into a tab that's showing the page, brings a copy of that baby,
  napping, and saves it. The book closes if it was open.
- **A browser keeps one baby, so a link asks before it replaces another.** The ticket has a link go
  straight to its baby, but a baby is erased only after a yes (below). The one that's here naps
  while you're asked, and a no leaves it as it was. Nothing is asked if it's just the same as the
  link's, or if it's a newborn with no name, wriggle or cheer. A skin alone doesn't count, since
  "New baby" keeps that too. A save that can't be read is set aside as usual.
- A link that's cut short or damaged, has no wriggle, or tells of what no baby could have done
  brings nobody. A notice says so for ten seconds, or until the next link or cheer, and play goes
  on.
- Whatever comes of a link, the address goes back to the plain one at once, so neither a reload nor
  Back opens it again.

## The rules, and how they're checked

**A cheer credits only movements made before it, and the most recent gets the most.**
It's proved that a cheer raises no liking but those of the last four recorded movements, and that
each one credited gets strictly less than the one after it, and becomes likelier in its pose.
The latest always gets something, unless the charm has run out. The likings of every other pose are
left alone, and moving never raises a liking. The figures above for credit, charm and wear are
proved exactly, and the strip's points are what the recorded cheers gave. On the page, it's proved
that a press cheers once if the baby is awake and not at all otherwise, and that it records no
movement. The compiler refuses any other route to a cheer but replaying a saved one. It's proved
that a movement lands as soon as its beat has been given 0.15 seconds, and no sooner. That the page
gives it the time that has passed, that the limbs arrive on that frame with no jump, that one tap or
key makes one press, and how the strip is drawn, are only tested.

**The baby chooses from its learned preferences, and never knows the goal.**
It's proved that a newborn likes nothing more than anything else, that a move's weight depends on
its liking alone, and that each move is picked by as many rolls of the dice as its weight. The baby
rolls the dice itself, once for each movement, and the compiler refuses any call from its code to
the code that knows the skills (see package.stet). It's proved that the page, as time passes,
doesn't roll again or drop or swap what was picked, and records just that. The compiler refuses any
other route to the dice, or to the record but replaying a saved one (see app.stet). It's also proved
that a movement or a cheer changes the baby just as it would with no lesson or trick, and that no
liking passes 1,600, so a roll can't overflow. The proofs trust Stet's random numbers to be fair.
That the page keeps the same baby from one event to the next, until it loads or starts again, is
only tested.

**Choosing a trick never changes the baby, or what has already been learned or noted.**
It's proved that a choice changes nothing in the game but the choice, that no trick is chosen or
learned before the toe grab, and that no later movement, cheer or choice changes a lesson, a trick
or a habit that's in the book, or its wriggle. On the page, it's proved that choosing clears the
verdict and saves, and that up to that save it leaves the nap, the dozing and a movement under way
alone. That the same luck then gives the same movements on the page is only tested.

**The body, the skills, the tricks and the habits are as the tables above say.**
It's proved which moves each pose allows, where each one leads, which movements count as each skill,
trick and habit, and that "closer" goes by the fewest moves. It's also proved that lessons are
passed, tricks are learned and habits are noted just when those rules say, given the knack and the
chances. Working those out is only tested, on drawn babies: each knack and likeliest way against a
separate model, and the chances against the rolls.

**Every count in the baby book matches the recorded movements.**
It's proved that the totals, each skill's and each trick's count and first time, each habit's count
and each row of the table equal a count of the record, and that the table's rows add up to the
total. The tricks have pages just when the toe grab is learned. "Learned on" is there just for the
lessons and tricks that were learned, and names the wriggle that did it. The growth chart has one
tick for each skill shown and each cheer, and no others. A habit's wriggle and picture are of the
movement that taught it, and "still a favorite" follows the rule above. No proof covers drawing all
that on the page, so tests read the whole book back, for drawn games and long ones.

**A saved baby comes back as it was.**
It's proved that playing back any game's diary gives that very game, with its likings, charm,
credit, lessons, choices, tricks and habits. A diary reads back the same from JSON, and is refused
only if no baby could have done what it says. It's proved that the page calls its `save` after each
movement, cheer and choice. That what it saved is the baby on the page, name and all, is only
tested, after every event of every page test. Reloading, opening an older save and sharing between
tabs are only tested too.

A save that can't be read or played back gives a newborn, and is set aside in the browser's storage
as "baby.unread" at the next save that fits. The welcome card says so until play starts, or until
"New baby". Naming the newborn is a save, so a reload after that finds a good one and says nothing.
It's proved which diaries are refused. Setting them aside and saying so are only tested. That a
diary which was let in does play back is checked on every load.

**A link brings the baby who was copied, or nobody.**
It's proved that reading the link of any baby who has made a wriggle gives that very baby, with its
name, skin, likings, charm, chosen trick and book, and that the same link cut short at any place
gives none. It's proved that when the page takes a baby in, it calls its `save` with that baby in
place and not awake, and that copying neither saves a baby nor takes one up. That the page writes
the link from the baby that it shows, and hands what follows the "#" to the reader, is only tested.
So are the refusal of a link that's damaged or impossible, a link's length and letters, the address,
the notices and the clipboard. A refused clipboard is tested with a fake one.

**A tab never overwrites play that it hasn't seen, unless two tabs save in the same instant.**
Then one cheer, movement or choice may be lost, with nothing said. A tab that can't save plays on,
and its next save that fits holds all of its play. But if another tab saves first, the saved baby
wins. This tab takes it up, not yet awake, as soon as it hears of it, or else in place of its own
next save. It says once that its play was dropped, in a notice that stays until it's dismissed or
the next cheer.

It's proved that the page looks at the storage before each write, and writes just if that holds no
readable save but the one that it last noted. The compiler refuses any other route to a write. It's
also proved that taking up a save asks for the notice just if play was marked as unsaved. Noting the
right save, marking that play, taking up the other baby and showing the notice are only tested: for
each thing that saves, and against a model of two tabs whose storage fills and empties.

**A baby is erased only after a yes, and only as it was when you were asked.**
It's proved that the page starts again only after a yes, and that it erases nothing unless the baby
still matches a copy of it. The same is proved of a link, which needs no yes just when the tab's
baby is the same as the link's, or has no name, wriggle, cheer or choice. That the copy is taken as
the question opens, and that the tab first looks for a save that it missed, are only tested.

**The page never calls a cheer a mistake, or late, when its latest movement was a step of the way
that the page was showing.**
It's proved that a step of the likeliest way, as that was just before the cheer, never gets "Oops"
or "A beat late", and is called a detour wherever it would have, and that nothing else is called
one. It's also proved that the skill, trick or movement which a verdict names is the one that got
the most, or was about to land or had just gone by, as it says, and that a movement which passed a
lesson or learned a trick is right on time whatever is chosen. That the page shows that same way is
only tested, on drawn babies and in play with movements between the cheers. So is the wording.

**With the sound off, nothing sounds. With it on, the big button brings it back.**
It's proved that a note is sent to the speaker just when the sound is on, and the compiler refuses
any other route to one. The rest is only tested, with a fake speaker: that turning the sound off
cuts short the notes already begun, and that if the browser has suspended it, the next press of the
big button resumes it, without the notes that were missed. No test hears the real speaker.

**The Cheer button stays where your thumb is, whatever the page says.**
On any screen from 360 by 640 upright or 667 by 375 sideways, play begins with the baby, the button
and the whole verdict in view together, and a verdict about Pip takes three lines at most. Notices
keep to the bottom right corner, where they may cover the lesson card or the strip, but not the
baby, the caption, the button, the verdict or the toolbar. This is only tested, in Chromium, on 72
sizes of screen. A warning about another tab or a bad link can need more room than that, for the few
seconds that it shares the corner with the notices of several new habits.

Apart from the baby's pick, which is proved never to panic, the proofs are about calls that return.
Those about the page rely on Stet's model of pages, which is experimental. That a movement starts
from the pose that the baby is in is checked as the page runs, each time that one is recorded.

These are only tested too:

- the caption, the lesson card, the yellow shadow, the pace and dozing off;
- that space does what enter does on each button outside the book, and that none loses the focus;
- that each trick can be chosen by touch, mouse and keyboard on three sizes of screen, without
  moving the Cheer button, and that space cheers after a click on one;
- that a name of 16 Ws fits in the cards, the notices and the book;
- that while the book is open, a printout holds the whole book and nothing else;
- that the game can be won, even after bad teaching, and that late, constant or no cheering does far
  worse. Simulated parents try that on 24 seeds, and one test plays a whole game through the page;
- that the same parent goes on to teach each trick within 600 movements, on at least 20 of 24 seeds.

No test splits a printout into sheets.

## The code

| In site/src/ | What's there |
|-|-|
| baby/ | The body, the preferences, the dice, the cheer's credit and the record. It knows nothing of the goal |
| teaching/ | Skills, tricks, habits, lessons, the coach's verdicts, the book's counts and the saved diary |
| teaching/proofs/, ui/proofs/ | The working for the proofs that a saved or sent game comes back. None of it runs |
| ui/ | The page's state (play.stet), its timing, its drawings and its views, and what a link holds (link.stet) |
| page_tests/ | Tests that use the page as a person would |

The page uses Stet's look, icons, dialogs, toasts and data table. It leaves out widgets/shortcuts,
since its one key needs no palette or help sheet, and has to ignore repeats. It leaves out
widgets/tabs, since the book is one page that can be printed. The tricks are plain buttons, like the
pace's, since a choice is a saved move in the game and not a panel to look at.
