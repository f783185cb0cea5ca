import widgets/tooltips
import ./field_view { FieldView }
import ./panel { Panel }
import ./strip_view { StripView }

view Page() {
  <main class="page light">
    <Panel/>
    <FieldView/>
    <StripView/>
    <tooltips.Tooltips/>
  </main>
}
