// Tells of what happens, by a sound and sometimes a notice.
import widgets/toasts
import ./game
import ./rules/news { News }
import ./saved
import ./sound { Speakers }

pub view Announcer() {
  task listen {
    run while game.phase == :working

    var before = copy game.today
    loop {
      _ = await Window.next_frame()
      for happening in news.between(before, game.today) { announce(happening) }
      before = game.today
    }
  }

  task hush {
    run while game.phase != :working or not saved.has_sound

    Speakers.silence()
  }

  <toasts.ToastList/>
}

fn announce(happening: News) {
  if saved.has_sound { Speakers.play(happening) }
  match happening {
    :arrived(owner) => toasts.show("{owner.title} has a basket for you.", duration: 3s)
    :returned(owner) => toasts.show("{owner.title}’s basket is done!", kind: :success, duration: 3s)
    :refused(shortage) => game.explain(:too_few_pins(shortage))
    else => return
  }
}
