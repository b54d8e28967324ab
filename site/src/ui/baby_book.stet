// The baby book: skills, party tricks, accidental habits, and a count of everything.
import fields
import icons { Icon }
import extra/data_table
import widgets/dialog
import ../teaching/book { Book, HabitPage, MoveCount, write_up }
import ./copy_link { CopyLink }
import ./erasing { ask_to_erase }
import ./growth_chart { GrowthChart }
import ./play
import ./snapshot { Portrait, Snapshot }

pub view BabyBook(on.close, on.new_baby) {
  live book = write_up(play.game)

  action start_over() {
    skip if running

    question = "Start again with a new baby?"
    detail = "{play.name}'s skills and baby book will be gone for good."
    if await ask_to_erase(:newborn, question, detail, "Start again") { await on.new_baby() }
  }

  <dialog.Dialog class="book" aria-label="Baby book" on.close={on.close()}>
    <button class="ghost icon close" aria-label="Close" on.click={on.close()}>
      <Icon name={icons.x}/>
    </button>
    <hgroup>
      <h2>"The Book of {play.name}"</h2>
      <p id="totals">"{tally(@book)} so far"</p>
    </hgroup>

    <h3>"Things I can do"</h3>
    <ul id="skills">
      for page in @book.skills {
        <Photo
          label={page.skill.label}
          count={page.times}
          first={page.first}
          learned={page.learned}
        >
          "?"
        </Photo>
      }
    </ul>

    if not @book.tricks.is_empty() {
      <h3>"Party tricks"</h3>
      <ul id="tricks">
        for page in @book.tricks {
          <Photo
            label={page.trick.label}
            count={page.times}
            first={page.first}
            learned={page.learned}
          >
            <Portrait pose={page.trick.pose()}/>
          </Photo>
        }
      </ul>
    }

    <h3>"Things you taught me by accident"</h3>
    if @book.habits.is_empty() { <p class="blank">"Nothing yet. There's still time."</p> }
    <ul id="habits">
      for page in @book.habits { <HabitNote page={page}/> }
    </ul>

    if @book.movements > 0 {
      <h3>"My growth chart"</h3>
      <GrowthChart book={@book}/>
    }

    <h3>"Every wriggle, counted"</h3>
    <MoveTable counts={@book.moves}/>

    <footer>
      <button class="ghost" on.click={start_over()}>"New baby"</button>
      if @book.movements > 0 { <CopyLink/> }
      <button on.click={Window.print()}><Icon name={icons.printer}/>"Print"</button>
    </footer>
  </dialog.Dialog>
}

// `children` stands in for the picture until there's a movement to show.
view Photo(label: Str, count: Int, first: Int?, learned: Int?, children: view()) {
  <li class="photo" class.learned={learned is not none}>
    <div class="print">
      if (learned else first) is some(at) {
        <Snapshot
          movement={play.game.baby.movements[at]}
          mood={if learned is none { :curious } else { :delighted }}
        />
      } else {
        <span aria-hidden="true">children()</span>
      }
    </div>
    <h4>{label}</h4>
    if first is some(shown) {
      <p><b>{times(count)}</b></p>
      <p>"First on {wriggle(shown)}"</p>
      <p>
        if learned is some(at) { "Learned on {wriggle(at)}" } else { "Not learned yet" }
      </p>
    } else {
      <p>"Not yet"</p>
    }
  </li>
}

view HabitNote(page: HabitPage) {
  <li class="habit" class.outgrown={not page.is_kept}>
    <Snapshot movement={page.example} mood={:pleased}/>
    <div>
      <h4>{page.habit.title}</h4>
      <p class="story">{page.habit.story}</p>
      <p class="facts">
        "{times(page.times)} in all. Picked up on {wriggle(page.taught)}"
        if page.is_kept { ", and still a favorite." } else { ", and since outgrown." }
      </p>
    </div>
  </li>
}

data MoveRow { movement: Text, times: Int, cheers: Int }
MoveRow is fields.Fields

view MoveTable(counts: List<MoveCount>) {
  live rows =
    counts.map(it => MoveRow { movement: it.move.label, times: it.times, cheers: it.cheers })
  live columns = [
    data_table.column("movement", "Movement"),
    data_table.column("times", "Times", numeric: true),
    data_table.column("cheers", "Cheers just after", numeric: true),
  ]
  live table = data_table.table(@rows, row => row.movement, @columns)

  <data_table.Table table={@table} label="Movements" cards={false}/>
  <p class="blank">
    "Skills and habits are counted here too. A kick, for one, is a kind of stretch."
  </p>
}

pub fn tally(of: Book) -> Text {
  "{of.movements.with_noun("wriggle", "wriggles")} and {of.cheers.with_noun("cheer", "cheers")}"
}

fn times(count: Int) -> Text { count.with_noun("time", "times") }

// People count from one, and the record counts from zero.
fn wriggle(at: Int) -> Text { "wriggle {(at + 1).with_commas()}" }
