import widgets/shortcuts
import ./example_view { Example }
import ./keys
import ./titled_dialog { TitledDialog }

pub view HelpDialog(on.close) {
  <TitledDialog title="How to play" on.close={on.close()}>
    <div class="help">
      <div class="rules">
        <p>
          "Two ox teams have plowed this field, one east–west and one north–south, "
          "doubling back at the hedges. "
          "Work out which plots were sown."
        </p>
        <p>
          "Each furrow’s sign lists its sown runs in order, with at least one bare plot between them. "
          "A run may continue around a turn, and the list may read from either end."
        </p>
        <Example/>
        <ul>
          <li>
            <strong>"Click or drag"</strong>
            " to sow, in the field or in the strip below it. "
            "The right button or Shift uses the other tool. Crossing off bare plots is optional."
          </li>
          <li>
            <strong>"Two fingers"</strong>
            " pinch to zoom, and move about the zoomed page. They mark nothing, "
            "so a second finger calls off the first one’s stroke. One finger marks, zoomed or not."
          </li>
          <li>
            <strong>"Choose a sign"</strong>
            " to straighten its furrow. "
            "The bars under the strip are its list, drawn to scale from each end. "
            "The dotted path in the field is the other team’s furrow through the plot you point at."
          </li>
          <li>
            <strong>"Starts at A or B"</strong>
            " stands an ox at that end, to remind you of what you’ve worked out."
          </li>
          <li>
            <strong>"A tick"</strong>
            " on a sign means that its furrow matches, though the other team may disagree. "
            "A red ! means that its list no longer fits."
          </li>
          <li>
            <strong>"A nudge"</strong>
            " selects the easiest furrow, and says how many ways its list can still lie among your marks, "
            "and how many plots they settle. Finding those is up to you."
          </li>
          <li>
            <strong>"Show ways"</strong>
            " draws one way at a time in violet, and the arrows beside it step through them. "
            "Noting a start keeps to that end’s ways. "
            "The rows under the strip have a block where all of an end’s ways are sown, "
            "and a cross where all are bare."
          </li>
          <li>
            <strong>"Sow this way"</strong>
            " marks the furrow’s blank plots as shown. "
            "A way that fits may still be wrong, and you can undo it."
          </li>
          <li>
            <strong>"A small hint"</strong>
            " marks just one plot on which the selected furrow’s ways agree: "
            "the one nearest your noted start, or else nearest A. "
            "Your note could be wrong, so any ways from the other end have to agree too. "
            "If there’s no such plot, it goes to the easiest furrow."
          </li>
          <li>
            <strong>"A hint"</strong>
            " marks only the plots on which every possible placement agrees, from both ends. "
            "No field needs a guess."
          </li>
        </ul>
      </div>
      <div class="keys"><shortcuts.Sheet commands={keys.commands}/></div>
    </div>
  </TitledDialog>
}
