// Tells of what happens, by a sound and sometimes a notice.
import widgets/toasts
import ./game
import ./notices
import ./rules/news { News }
import ./saved
import ./sound { Speakers }

pub view Announcer() {
  task listen {
    run while game.phase == :working

    var before = copy game.today
    loop {
      _ = await Window.next_frame()
      for happening in news.between(before, game.today) { announce(happening) }
      before = game.today
    }
  }

  task hush {
    run while game.phase != :working or not saved.has_sound

    Speakers.silence()
  }

  <toasts.ToastList/>
}

fn announce(happening: News) {
  if saved.has_sound { Speakers.play(happening) }
  notices.tell(happening)
}
