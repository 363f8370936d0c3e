// The form that makes a room from a seed.
import locale
import ../rules/generator { Crowd }
import ../session
import ../story/invitation { Invitation, random_seed }
import ../visit { Visit }

pub view Gatecrash(on.choose) {
  var seed = random_seed()
  var crowd = if session.visit.invitation is :gatecrash(_, current) {
    current
  } else {
    Crowd.lively
  }

  live chosen = Invitation.from_words(@seed, @crowd)

  fn go_in() {
    session.accept(Visit(@chosen else return))
    on.choose()
  }

  <form on.submit={go_in()}>
    <p>
      "Any words make a party, and every party has a way out. The same words and crowd always make the same one."
    </p>
    <label>"Seed" <input maxlength="40" autocomplete="off" value={edit @seed}/></label>
    <div class="row">
      <button type="button" on.click={@seed = random_seed()}>"Surprise me"</button>
      <button
        type="button"
        on.click={if locale.local_date(Clock.now()) is some(today) { @seed = "{today}" }}
      >
        "Today's date"
      </button>
    </div>
    <label>
      "Crowd"
      <select value={edit @crowd}>
        for size in Crowd.all {
          <option value={size.name}>"{size.label}, with {size.guests} guests"</option>
        }
      </select>
    </label>
    if @crowd == :late {
      <small>"One or two of them are nosy, and there's a waiter."</small>
    }
    <footer><button class="primary" disabled={@chosen is none}>"Let yourself in"</button></footer>
  </form>
}
