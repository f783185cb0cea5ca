import widgets/shortcuts
import widgets/tooltips
import ./farm_view { FarmDialog }
import ./field_view { FieldView }
import ./keys
import ./panel { Panel }
import ./strip_view { StripView }

view Page() {
  var is_choosing = false
  var listener = shortcuts.Listener()

  <main
    class="page light"
    on.keydown={if @listener.press(event, keys.commands) is some(chosen) { keys.perform(chosen) }}
  >
    <Panel on.open_farm={@is_choosing = true}/>
    <FieldView/>
    <StripView/>
    if @is_choosing { <FarmDialog on.close={@is_choosing = false}/> }
    <tooltips.Tooltips/>
  </main>
}
