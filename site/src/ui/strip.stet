// The row of recent movements, which shows where each cheer's credit went.
import ../teaching/recent { recent }
import ./play
import ./snapshot { Snapshot }

pub view Strip() {
  live glimpses = recent(play.game.baby, 7)

  <section class="strip" aria-label="Latest movements">
    if @glimpses.is_empty() {
      <p>"Each wriggle will show up here, with the credit that your cheers give it."</p>
    }
    <ol id="recent" class.for-a-trick={play.game.trick is not none}>
      for glimpse in @glimpses {
        <li class.credited={glimpse.points > 0} class.cheered={glimpse.is_cheered}>
          <Snapshot movement={glimpse.movement}/>
          <span class="name">{play.goal.name_of(glimpse.movement)}</span>
          if glimpse.points > 0 { <b class="points">"+{glimpse.points}"</b> }
        </li>
      }
    </ol>
  </section>
}
