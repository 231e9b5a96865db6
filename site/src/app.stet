import icons { Icon }
import widgets/tooltips
import ./desk
import ./editor
import ./views/piano { Piano }
import ./views/tools { Tools }

view Page() {
  <div class="app">
    <Masthead/>
    if desk.is_unreadable {
      <p class="alert warning" role="alert">
        "Your saved strips couldn’t be read, so this is a fresh start."
      </p>
    }
    <main class="bench">
      <Tools/>
      <Piano/>
    </main>
    <tooltips.Tooltips/>
  </div>
}

view Masthead() {
  <header class="masthead">
    <h1><Icon name={icons.piano}/>"Tuning Strip Maker"</h1>
    <div class="row history">
      <button
        class="ghost icon"
        aria-label="Undo"
        data-tip="Undo"
        disabled={not desk.can_undo}
        on.click={editor.undo()}
      >
        <Icon name={icons.undo_2}/>
      </button>
      <button
        class="ghost icon"
        aria-label="Redo"
        data-tip="Redo"
        disabled={not desk.can_redo}
        on.click={editor.redo()}
      >
        <Icon name={icons.redo_2}/>
      </button>
    </div>
  </header>
}
