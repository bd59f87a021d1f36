// Making the opponent's moves. Nothing calls this, but app.stet has to import it for it to run.
import ./cascade
import ./endings
import ./saved

// The page takes its time, so that each move can be followed, and a cascade can finish.
const pause = 750ms

// Long enough to hear of all that other tabs have saved.
const time_to_catch_up = 250ms

live is_pages_turn =
  not saved.game.is_over() and not saved.record.setup.is_person(saved.game.player)

live last_cascade = saved.events.last()?.changes else []

task play_for_the_page {
  run while @is_pages_turn
  restart on saved.record

  await sleep(pause + cascade.step * @last_cascade.size)
  move = saved.record.page_move() else return

  // A tab hears no other while it thinks, which in the background can take seconds. If the game has
  // gone on meanwhile, the news restarts this task before it can save over that.
  await sleep(time_to_catch_up)
  saved.go_to(saved.record.after(move))
  endings.after(:opponent)
}
