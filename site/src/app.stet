import icons { Icon }
import widgets/dialog
import widgets/shortcuts
import widgets/tabs
import widgets/toasts
import widgets/tooltips
import ./commands
import ./desk
import ./editor
import ./rules/book
import ./rules/printout
import ./rules/variant
import ./speaker { Speaker, WebAudio }
import ./viewing { Screen }
import ./views/compare { Compare }
import ./views/help { Help }
import ./views/icon_button { IconButton }
import ./views/inspector
import ./views/piano { Piano }
import ./views/printing { Printing, Sheets }
import ./views/setup { Setup }
import ./views/steps { Steps }
import ./views/tools { Tools }
import ./views/variants { Variants }

with Speaker = WebAudio {}

// Only the field that she types in rewords a step, so no change of pitch or temperament does.
claim never uses variant.Variant.reword except [inspector.WordingField]

// Undo may be gone by the time that she misses a variant, so none is deleted until she has agreed.
claim before book.Book.without(_, _, _) { dialog.confirm returned true }

var listener = shortcuts.Listener()

fn press(event: KeyEvent) {
  offered = if viewing.screen == :design { commands.in_design } else { commands.anywhere }

  if @listener.press(event, offered) is some(shortcut) { commands.run(shortcut) }
}

view Page() {
  <div class="app" on.keydown={press(event)}>
    <Masthead/>
    if desk.is_unreadable {
      <p class="alert warning" role="alert">
        "Your saved strips couldn’t be read, so this is a fresh start."
      </p>
    }
    <main class.screen-only={viewing.screen != :print}>
      <tabs.Panel id="screens">
        match viewing.screen {
          :design => <Variants><Design/></Variants>
          :compare => <Compare on.open={viewing.show_screen(:design)}/>
          :print => <Variants><Printing key={viewing.variant_key}/></Variants>
        }
      </tabs.Panel>
    </main>
    // The browser's own Print command gives the sheets from any screen.
    if viewing.screen != :print {
      <div class="print-only"><Sheets strips={printout.strips(desk.strips, none)}/></div>
    }
    <dialog.ConfirmDialog/>
    <toasts.ToastList/>
    <tooltips.Tooltips/>
  </div>
}

view Masthead() {
  var shows_help = false

  <header class="masthead">
    <h1><Icon name={icons.piano}/>"Tuning Strip Maker"</h1>
    <tabs.Tabs
      id="screens"
      aria-label="Screens"
      items={Screen.all}
      selected={viewing.screen}
      on.select={viewing.show_screen(value)}
    >
      view label(choice) { {choice.label} }
    </tabs.Tabs>
    <p class="tagline muted">"Your method at true size, right behind the keys."</p>
    <div class="row history">
      <IconButton
        icon={icons.undo_2}
        label="Undo"
        disabled={not desk.can_undo}
        on.click={editor.undo()}
      />
      <IconButton
        icon={icons.redo_2}
        label="Redo"
        disabled={not desk.can_redo}
        on.click={editor.redo()}
      />
      <IconButton icon={icons.circle_question_mark} label="Help" on.click={@shows_help = true}/>
    </div>
    if @shows_help { <Help on.close={@shows_help = false}/> }
  </header>
}

view Design() {
  <div class="design">
    <div class="bench">
      <Tools/>
      <Piano/>
      <Setup/>
    </div>
    <Steps/>
  </div>
}
