// Who has waved, and who is still a witness.
import ../art/figure { Portrait }
import ../rules/party { Party }
import ../story/cast
import ../story/pose { Pose }

pub view Roster(party: Party) {
  witnesses = party.witness_count()

  <section class="roster">
    <h3>
      if witnesses == 0 {
        "No witnesses"
      } else {
        "{witnesses.with_noun("witness", "witnesses")} to go"
      }
    </h3>
    <ul>
      for i, guest in party.guests key i {
        person = cast.guest(party, i)
        <li class.pink={guest.is_pink}>
          <Portrait person={person} pose={Pose { ..Pose.at_ease(guest), facing: :south }}/>
          {person.called}
        </li>
      }
    </ul>
  </section>
}
