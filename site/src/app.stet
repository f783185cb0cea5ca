import ./field_view { FieldView }
import ./panel { Panel }

view Page() {
  <main class="page light">
    <Panel/>
    <FieldView/>
  </main>
}
