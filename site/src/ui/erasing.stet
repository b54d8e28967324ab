// Putting a newborn or a link's baby in the place of the one that's here.
import widgets/dialog
import widgets/toasts
import ../teaching/diary { Diary, diary_of }
import ../teaching/game { Game }
import ./play
import ./profile { Profile }
import ./saving
import ./whole_baby { WholeBaby }

pub type Successor = newborn | guest(WholeBaby)

// Returns whether the answer was yes, even if that came too late to erase anything.
pub fn ask_to_erase(successor: Successor, question: Str, detail: Str, accept: Str) -> Bool {
  asked_about = play.whole_baby()
  is_yes = await dialog.confirm(question, detail: detail, accept: accept, is_destructive: true)
  if is_yes {
    saving.adopt_any_unseen_save()
    erase_if_unchanged(asked_about, successor)
  }

  is_yes
}

// Another tab may have played with the baby since the player was asked.
fn erase_if_unchanged(asked_about: WholeBaby, successor: Successor) {
  spec is_unchanged = asked_about.profile == old play.profile and asked_about.game == old play.game
  claim (play.swap_baby called) == is_unchanged and (saving.save called) == is_unchanged
  claim (admit_guest called) == (is_unchanged and successor is :guest(_))
  claim before admit_guest(arrived) { identical(successor, :guest(arrived)) }

  if not is_on_the_rug(asked_about) {
    return toasts.show("Nothing was erased. The baby has changed in another tab.", kind: :warning)
  }

  match successor {
    :newborn => start_newborn()
    :guest(guest) => admit_guest(guest)
  }
}

// Returns false if the player has to be asked first.
pub fn admit_if_nothing_is_lost(guest: WholeBaby) -> Bool {
  spec has_no_past = old play.game.baby.movements.is_empty()
    and old play.game.baby.cheers.is_empty()
    and old play.game.choices.is_empty()
  spec is_the_same = guest.profile == old play.profile and guest.game == old play.game
  claim result == ((has_no_past and old play.profile.typed_name.is_blank()) or is_the_same)
  claim (admit_guest called) == result
  claim before admit_guest(arrived) { identical(arrived, guest) }

  is_blank = play.profile.typed_name.is_blank() and diary_of(play.game) == Diary {}
  is_nothing_lost = is_blank or is_on_the_rug(guest)
  if is_nothing_lost { admit_guest(guest) }
  is_nothing_lost
}

fn is_on_the_rug(baby: WholeBaby) -> Bool {
  baby.profile == play.profile and baby.game == play.game
}

fn start_newborn() {
  saving.forget_unreadable()
  play.swap_baby(WholeBaby { profile: Profile { skin: play.profile.skin }, game: Game() })
  saving.save()
}

fn admit_guest(guest: WholeBaby) {
  claim saving.save called
  claim before saving.save() {
    play.profile == guest.profile
      and identical(play.game, guest.game)
      and play.phase is not :awake(_)
  }

  saving.warn_if_unreadable()
  play.swap_baby(guest)
  saving.save()
  toasts.show("{play.name} has come to play.")
}
