import widgets/tooltips
import ./farm_view { FarmDialog }
import ./field_view { FieldView }
import ./panel { Panel }
import ./strip_view { StripView }

view Page() {
  var is_choosing = false

  <main class="page light">
    <Panel on.open_farm={@is_choosing = true}/>
    <FieldView/>
    <StripView/>
    if @is_choosing { <FarmDialog on.close={@is_choosing = false}/> }
    <tooltips.Tooltips/>
  </main>
}
