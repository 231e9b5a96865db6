// The keyboard's width, the reference pitch and the temperament.
import browser
import widgets/toasts
import ../commands { Shortcut }
import ../desk
import ../rules/entries { Unit }
import ../rules/keyboard { Compass }
import ../rules/notes { PitchClass }
import ../rules/tuning { Cents, Fork, Temperament, Tuning, without_zeros }
import ./field { Field }

live current = desk.variant.tuning

fn retune(make_change: fn(edit Tuning)) {
  var changed = copy @current
  make_change(edit changed)
  desk.change_variant(it => it.retune(changed))
}

// The click that leaves a field may lead anywhere, so a refusal is a toast, which goes along.
fn enter(store: fn() fails entries.Refusal) {
  store() catch refusal { toasts.show(refusal.reason, kind: :error, duration: 10s) }
}

fn set_width(typed: Str) {
  width = entries.read_width(typed, desk.work.unit)
  desk.change(it => it.keyboard.width = width)
}

fn set_pitch(typed: Str) {
  reference = entries.read_pitch(typed, @current.reference.fork)
  retune(it => it.reference = reference)
}

fn set_offset(place: PitchClass, typed: Str) {
  cents = entries.read_offset(typed)
  retune(it => it.own_offsets[place] = cents)
}

fn leave_the_field() {
  field = document.query_selector(".setup input:focus")?.as<HTMLElement>() else return
  field.blur()
}

pub view Setup() {
  // A number is entered when its field is left, which printing or closing the page wouldn't do.
  task enter_what_is_typed {
    loop {
      await Window.wait_for(["beforeprint", "beforeunload"])
      leave_the_field()
    }
  }

  <section class="setup" aria-label="Keyboard and tuning">
    <div class="settings">
      <KeyboardFields/>
      <PitchFields/>
      <fieldset>
        <legend>"Temperament"</legend>
        <select
          id="temperament"
          aria-label="Temperament"
          value={@current.temperament}
          on.change={retune(it => it.temperament = value)}
        >
          for choice in Temperament.all { <option value={choice.name}>{choice.label}</option> }
        </select>
      </fieldset>
    </div>
    if @current.temperament != :equal { <OffsetFields/> }
  </section>
}

view KeyboardFields() {
  <fieldset>
    <legend>"Keyboard width"</legend>
    <NumberField
      aria-label="Measured width"
      entered={entries.show_width(desk.keyboard.width, desk.work.unit)}
      on.enter={enter(() => set_width(value))}
    />
    <select aria-label="Unit" value={desk.work.unit} on.change={desk.change(it => it.unit = value)}>
      for unit in Unit.all { <option value={unit.name}>{unit.label}</option> }
    </select>
    <select
      aria-label="Measured across"
      value={desk.keyboard.compass}
      on.change={desk.change(it => it.keyboard.compass = value)}
    >
      for compass in Compass.all { <option value={compass.name}>{compass.label}</option> }
    </select>
    <small>"Measure across all the white keys, edge to edge."</small>
  </fieldset>
}

view PitchFields() {
  <fieldset>
    <legend>"Reference pitch"</legend>
    <select
      aria-label="Fork’s note"
      value={@current.reference.fork}
      on.change={retune(it => it.change_fork(value))}
    >
      for fork in Fork.all {
        <option value={fork.name}>{notes.name(fork.note)}</option>
      }
    </select>
    <NumberField
      aria-label="Pitch in hertz"
      inputmode="decimal"
      entered={without_zeros(@current.reference.hertz)}
      on.enter={enter(() => set_pitch(value))}
    />
    "Hz"
    <small>"This note is set before step 1."</small>
  </fieldset>
}

view OffsetFields() {
  <div class="offsets" role="group" aria-label="Offsets">
    for place, cents in @current.rounded_offsets() key place {
      <Offset place={place} cents={cents}/>
    }
  </div>
  <div class="row">
    <small>"Cents from equal temperament, in every octave."</small>
    if @current.temperament != :own {
      <button class="small end" on.click={retune(it => it.adopt_offsets())}>
        "Replace my own offsets with these"
      </button>
    }
  </div>
}

view Offset(place: PitchClass, cents: Cents) {
  <label class="offset">
    {notes.letters[place]}
    <NumberField
      aria-label="Offset of {notes.letters[place]}"
      readonly={@current.temperament != :own}
      entered={without_zeros(cents)}
      on.enter={enter(() => set_offset(place, value))}
    />
  </label>
}

view NumberField(entered: Str, on.enter: Text, ...input) {
  // What she has typed and not yet entered.
  var draft: Text? = none

  fn finish() { on.enter(@draft.take() else return) }

  // A click on Redo would enter the draft first, so its key does too.
  fn run(shortcut: Shortcut) {
    if shortcut == :undo and @draft.take() is not none { return }
    finish()
    commands.run(shortcut)
  }

  // After an Undo under the cursor, the browser sends no change if she types the undone number.
  <Field
    value={@draft else entered}
    on.type={@draft = if value == entered { none } else { value }}
    on.shortcut={run(value)}
    on.change={finish()}
    on.keydown.enter={finish()}
    on.blur={finish()}
    ...
  />
}
