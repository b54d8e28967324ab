// Opens the link that the page was loaded at, or one that's pasted in later.
import router
import widgets/toasts
import ../teaching/book { write_up }
import ./baby_book { tally }
import ./erasing { admit_if_nothing_is_lost, ask_to_erase }
import ./link { guest_in }
import ./play
import ./saving

// The page's path, with nothing after it.
pub fn plain_address() -> Href { Href.on_this_site(router.url.cut('#').0.cut('?').0) else "/" }

pub view Arrival(on.arrive) {
  task watch_the_address {
    restart on router.fragment()

    fragment = router.fragment()
    if fragment.is_empty() { return }
    router.replace(plain_address())
    open(fragment)
  }

  action refuse() {
    restart if running

    _ = await toasts.show_with_button("That link doesn't hold a whole baby.", "OK")
  }

  // A cheer's notices may need the room.
  task make_room {
    restart on play.echo

    if play.echo is not none { refuse.stop() }
  }

  // A new link takes away the last one's notice or question.
  action open(fragment: Text) {
    restart if running

    refuse.stop()

    // The focus can't be moved until the address has settled.
    await next_draw()
    guest = guest_in(fragment) else return refuse()
    saving.adopt_any_unseen_save()
    if admit_if_nothing_is_lost(guest) { return await on.arrive() }

    // Pasting a link declines any question, as Back does, so this one waits for that event to end.
    await sleep(0s)
    play.nap()
    question = "Replace {play.name} with {guest.profile.name()} from the link?"
    detail = """
      Here: {tally(write_up(play.game))}.
      In the link: {tally(write_up(guest.game))}.
      {play.name}'s skills and baby book in this browser will be gone for good.
      """
    if await ask_to_erase(:guest(guest), question, detail, "Replace") { await on.arrive() }
  }
}
