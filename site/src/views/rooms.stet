// The list of the evening's rooms. None is locked, so nobody is stuck on one.
import ../art/miniature { Miniature, Star }
import ../progress
import ../session
import ../story/evening
import ../visit { Visit }

pub view Rooms(on.choose) {
  <ol class="rooms">
    for i, chapter in evening.chapters key i {
      visit = Visit(:room(i + 1))
      best = progress.best(i + 1)
      <li>
        <a
          href={visit.address()}
          aria-current={if visit.invitation == session.visit.invitation { "page" }}
          on.click={
            // These ask the browser for another tab or window.
            if event.ctrl or event.meta or event.shift { return }
            event.prevent_default()
            session.accept(visit)
            on.choose()
          }
        >
          <Miniature party={chapter.start} paint={chapter.paint} is_pink={best is not none}/>
          <strong>{chapter.title}</strong>
          if best is some(result) {
            <small>"{result.turns} turns"</small>
            if result.has_star { <Star/> }
          } else {
            <small>"{chapter.start.guests.size} guests"</small>
          }
        </a>
      </li>
    }
  </ol>
}
