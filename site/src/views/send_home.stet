// The list of guests, from which one can be sent home.
import ../art/figure { Portrait }
import ../session
import ../story/cast { Person }
import ../story/pose { Pose }
import ../visit { Visit }

pub view SendHome(on.choose) {
  live full = session.venue.puzzle
  live can_go = List.filled_by(@full.start.guests.size, i => @full.without(i) is not none)

  fn choose(absentee: Person?) {
    chosen = Visit { ..session.visit, absentee }
    if chosen != session.visit { session.accept(chosen) }
    on.choose()
  }

  <p>
    if @can_go.has(true) {
      "Practice this room with one guest fewer. It earns no star."
    } else {
      "Nobody can be spared from this room."
    }
    if @can_go.has(false) {
      " Without a guest who has to stay, there'd be no way out with one wave each."
    }
  </p>
  if @can_go.has(true) and session.game.can_undo() {
    <p class="warning">"Changing who's here will lose this game."</p>
  }
  <ul class="leavers">
    for i, guest in @full.start.guests key i {
      person = cast.guest(@full.start, i)
      <li>
        <button
          disabled={not @can_go[i]}
          aria-current={if session.visit.absentee == person { "true" }}
          on.click={choose(person)}
        >
          <Portrait person={person} pose={Pose { ..Pose.at_ease(guest), facing: :south }}/>
          {person.called}
        </button>
        if session.visit.absentee == person {
          <small>"gone home"</small>
        } else if not @can_go[i] {
          <small>"has to stay"</small>
        }
      </li>
    }
  </ul>
  <footer><button on.click={choose(none)}>"Everyone stays"</button></footer>
}
