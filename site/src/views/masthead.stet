import icons { Icon }
import widgets/tabs
import ../rules/progress { Mode }
import ../state/saved
import ../state/session
import ../state/shown
import ./copy_link { CopyLink }
import ./guide { Rules }
import ./new_game { NewGame }

pub view Masthead() {
  var is_dealing = false
  var is_reading_rules = false

  <header class="masthead">
    <h1>"Cards That Call " <em>"Liar"</em></h1>
    <tabs.Tabs
      id="modes"
      aria-label="Ways to play"
      items={Mode.all}
      selected={saved.mode}
      on.select={session.switch_to(value)}
    >
      view label(mode) { {mode.title} }
    </tabs.Tabs>
    <div class="commands">
      if shown.setup is :duel(_, _, _) { <CopyLink/> }
      <button class="ghost" on.click={@is_reading_rules = true}>
        <Icon name={icons.book_open}/>
        "Rules"
      </button>
      <button class="ghost" disabled={not session.can_undo} on.click={session.undo()}>
        <Icon name={icons.undo_2}/>
        "Undo"
      </button>
      if shown.setup is :puzzle(index) {
        <button on.click={session.start_puzzle(index)}>"Start over"</button>
      } else {
        <button class.primary={saved.game.is_over()} on.click={@is_dealing = true}>
          "New game"
        </button>
      }
    </div>
  </header>
  if @is_reading_rules { <Rules on.close={@is_reading_rules = false}/> }
  if @is_dealing { <NewGame on.close={@is_dealing = false}/> }
}
