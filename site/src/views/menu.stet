// The buttons that lead away from the room, and the dialogs that they open.
import icons { Icon }
import widgets/dialog { Dialog }
import ./gatecrash { Gatecrash }
import ./help { Help }
import ./options { Options }
import ./rooms { Rooms }
import ./send_home { SendHome }

table Panel | title: Str {
  send_home | "Send one home"
  rooms     | "Rooms"
  gatecrash | "Gatecrash"
  help      | "How to play"
  options   | "Options"
}

pub view Menu() {
  var open: Panel? = none

  <nav class="menu">
    for panel in Panel.all { <button on.click={@open = panel}>{panel.title}</button> }
  </nav>
  if @open is some(open) {
    <Dialog
      class.compact={open is :send_home | :gatecrash | :options}
      aria-label={open.title}
      on.close={@open = none}
    >
      <header>
        <h2>{open.title}</h2>
        <button aria-label="Close" on.click={@open = none}><Icon name={icons.x}/></button>
      </header>
      match open {
        :send_home => <SendHome on.choose={@open = none}/>
        :gatecrash => <Gatecrash on.choose={@open = none}/>
        :rooms => <Rooms on.choose={@open = none}/>
        :help => <Help/>
        :options => <Options/>
      }
    </Dialog>
  }
}
