import widgets/dialog
import widgets/shortcuts
import ../commands

pub view Help(on.close) {
  <dialog.Dialog aria-label="How it works" on.close={on.close()}>
    <div class="stack">
      <header class="row">
        <h2>"How it works"</h2>
        <button class="end" on.click={on.close()}>"Close"</button>
      </header>
      <p>
        "This makes a true-size paper strip that stands behind a piano’s keys. Enter the keyboard’s "
        "width, and click pairs of keys in the order that you tune them. Drag a label, and its arc follows."
      </p>
      <p>
        "To teach a long lesson in stages, choose a step and start a stage there, with the scissors. "
        "Each stage has its own strip."
      </p>
      <p>
        "A check may use a note that needn’t be in tune. Mark that key with “Test note”, and the check "
        "isn’t flagged for it. A step that tunes from it is still flagged until it’s set."
      </p>
      <p>
        "A rate is the difference between the two notes’ nearest shared partials, for ideal strings. "
        "Real strings are stiff, so a real piano will differ a little."
      </p>
      <shortcuts.Sheet commands={commands.in_design}/>
    </div>
  </dialog.Dialog>
}
