import ./ui/cheer_button { CharmMeter, CheerButton }
import ./ui/lesson { Lesson }
import ./ui/play
import ./ui/stage { Stage }
import ./ui/strip { Strip }

view Page() {
  <main
    class="light"
    style.--skin="#f3c6a0"
    on.keydown.space.prevent={if not event.repeat { play.cheer() }}
    on.keyup.space.prevent={}
  >
    <header><h1>"Those Are Your Feet"</h1></header>
    <div class="floor">
      <div class="nursery">
        <Stage/>
        <div class="cheering">
          <CharmMeter/>
          <CheerButton/>
          <p id="verdict" role="status">
            {play.verdict?.words(play.name) else "Or press the space bar."}
          </p>
        </div>
        <Strip/>
      </div>
      <Lesson/>
    </div>
  </main>
}
