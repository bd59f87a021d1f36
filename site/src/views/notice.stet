// Says which parts of the save couldn't be read.
import icons { Icon }
import ../state/session
import ../words/lists { listed }

pub view Notice() {
  if session.lost.is_empty() { return }

  parts = listed(session.lost.map(part => part.title))
  subject = if session.lost.size == 1 { "it has" } else { "they have" }

  <div class="alert warning notice" role="alert">
    <p>"Your saved {parts} couldn't be read, so {subject} started afresh."</p>
    <button
      class="ghost icon small"
      aria-label="Close the notice"
      on.click={session.close_notice()}
    >
      <Icon name={icons.x}/>
    </button>
  </div>
}
