import site
import ./art/clay
import ./art/lettering
import ./keys
import ./session
import ./views/menu { Menu }
import ./views/roster { Roster }
import ./views/stage { Stage }

const config = site.Config { base: "./" }

view Page() {
  <main class="light" on.keydown={keys.press(event)}>
    <clay.Lighting/>
    <header class="masthead">
      <h1><lettering.Title/></h1>
      <p class="premise">
        "You waved back at someone who meant the person behind you. "
        "The only way to live it down is to trick every witness into doing the same."
      </p>
    </header>
    <div class="briefing">
      <hgroup class="slab">
        <small>{session.visit.invitation.caption()}</small>
        <h2>{session.venue.title}</h2>
        <p>
          if session.visit.absentee is some(person) {
            "{person.called} has gone home."
          } else {
            {session.venue.advice}
          }
        </p>
      </hgroup>
      <Roster party={session.frame.party}/>
      <p class="legend">
        "Click the floor to walk, and a guest to wave."
        <span class="keys">" Or step with the arrow keys, and wave with WASD."</span>
      </p>
    </div>
    <Stage/>
    <Menu/>
  </main>
}
