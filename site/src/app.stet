import widgets/tooltips
import ./farm_view { FarmDialog }
import ./field_view { FieldView }
import ./help_view { HelpDialog }
import ./keys
import ./panel { Panel }
import ./pinch { call_off_for_pinch }
import ./strip_view { StripView }

type Popup = farm | help

view Page() {
  var opened: Popup? = none

  <main
    class="page light"
    on.keydown={keys.press(event)}
    on.pointerdown={call_off_for_pinch(event)}
  >
    <Panel on.open_farm={@opened = :farm} on.open_help={@opened = :help}/>
    <FieldView/>
    <StripView/>
    if @opened == :farm { <FarmDialog on.close={@opened = none}/> }
    if @opened == :help { <HelpDialog on.close={@opened = none}/> }
    <tooltips.Tooltips/>
  </main>
}
