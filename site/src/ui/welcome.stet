// The card that explains the game, and lets the player name the baby.
import ./play
import ./profile { Skin }
import ./saving

// On a phone, the player has had to scroll away from the baby to get to this card's button.
fn begin() {
  play.wake()
  Window.scroll("html", 0, 0)
}

pub view Welcome() {
  <form class="welcome" on.submit={begin()} on.keydown={event.stop_propagation()}>
    if saving.was_unreadable {
      <p class="unreadable" role="alert">
        "Your saved baby couldn't be read, so this is a new one. "
        "The old save is still kept in this browser."
      </p>
    }
    <h2>"This baby has no idea that it has feet."</h2>
    <p>
      "It wriggles at random. All you can do is cheer, and that's enough to teach it a toe grab."
    </p>
    <ul>
      <li>
        <b>"Cheer what you like. "</b> "The last few wriggles get likelier, the latest most of all."
      </li>
      <li>
        <b>"Don't be late. "</b> "If the next wriggle has landed, that's the one you'll teach."
      </li>
      <li>
        <b>"Don't overdo it. "</b>
        "Constant cheering loses its charm. A little quiet brings it back."
      </li>
    </ul>
    <label>
      "Baby's name"
      <input
        maxlength="16"
        autocomplete="off"
        placeholder={profile.usual_name}
        value={play.profile.typed_name}
        on.input={play.rename(value)}
      />
    </label>
    <div class="skins" role="radiogroup" aria-label="Skin tone">
      for skin in Skin.all {
        <input
          type="radio"
          name="skin"
          aria-label={skin.label}
          style.background-color={skin.color}
          checked={play.profile.skin == skin}
          on.change={play.choose_skin(skin)}
        />
      }
    </div>
    <button class="primary">"Start with a kick"</button>
  </form>
}
