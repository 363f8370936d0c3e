import ../settings
import ../story/film { Pause }

pub view Options() {
  <div class="stack">
    <label>
      "The pause"
      <select value={settings.pause} on.change={settings.set_pause(value)}>
        for pause in Pause.all { <option value={pause.name}>{pause.label}</option> }
      </select>
    </label>
    <small>"However long it is, your next step cuts it short."</small>
    <label>
      <input
        type="checkbox"
        role="switch"
        checked={settings.has_sound}
        on.change={settings.set_sound(checked)}
      />
      "Sound"
    </label>
  </div>
}
