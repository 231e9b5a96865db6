// The selected step, and what can be done to it.
import icons { Icon }
import ../commands
import ../desk
import ../editor
import ../listening
import ../rules/beats { Beat }
import ../rules/captions { Caption }
import ../rules/sequence { Pair, Step, Wording }
import ../rules/tones
import ../staging
import ../viewing
import ./drawing { ink }
import ./field { Field }
import ./icon_button { IconButton }

pub view Inspector(caption: Caption) {
  <section class="inspector ink-{ink(caption.number)}" aria-label="Selected step">
    <div class="row">
      <h3>"{caption.number}. {caption.instruction()}"</h3>
      <IconButton
        icon={icons.chevron_left}
        label="Previous step"
        on.click={editor.select_next(-1)}
      />
      <IconButton icon={icons.chevron_right} label="Next step" on.click={editor.select_next(1)}/>
    </div>
    if caption.beat is some(beat) and caption.step.action.pair() is some(pair) {
      <Pulse pair={pair} beat={beat}/>
    }
    <WordingField step={caption.step} key={caption.step.id}/>
    <StepButtons caption={caption}/>
  </section>
}

const swell_width = 900

view Pulse(pair: Pair, beat: Beat) {
  name = beats.interval_name(pair.from, pair.to)

  <p class="partials">
    "{name[..1].upper_ascii()}{name[1..]} · partials {beat.partials.lower}:{beat.partials.upper}"
    " · listen at {((beat.of_lower + beat.of_upper) / 2.0).to_fixed(0)} Hz"
    if beat.rate() > tones.fastest_pulse { " · too fast to count" }
  </p>
  <div class="pulse">
    <button class="listen" on.click={listening.toggle()}>
      if listening.is_on {
        <Icon name={icons.square}/>"Stop"
      } else {
        <Icon name={icons.volume_2}/>"Listen"
      }
    </button>
    <svg
      class="swell"
      viewBox="0 0 {swell_width} 1"
      preserveAspectRatio="none"
      role="img"
      aria-label="{listening.seconds} seconds of the beat"
    >
      outline = tones.swell(beat, F64(listening.seconds), swell_width)
      <path d={outline}/>
      if listening.is_on {
        <path class="heard" d={outline} style.animation-duration="{listening.seconds}s"/>
      }
    </svg>
  </div>
}

// This saves at each key, so there's never a draft to lose. A step to undo begins at the focus,
// since a field that Escape removes gets no blur.
view WordingField(step: Step) {
  fn save(id: Int, typed: Str) {
    wording = Wording.of(typed) else return
    desk.change_variant(it => it.reword(id, wording), field: "wording {id}")
  }

  <Field
    id="wording"
    aria-label="Your wording"
    placeholder="Your words for the apprentice"
    autocomplete="off"
    maxlength={sequence.max_wording}
    value="{step.wording}"
    on.type={save(step.id, value)}
    on.shortcut={commands.run(value)}
    on.focus={desk.stop_typing()}
  />
}

view StepButtons(caption: Caption) {
  (id, at) = (caption.step.id, caption.number - 1)

  <div class="row">
    <IconButton
      icon={icons.arrow_up}
      label="Move earlier"
      disabled={at == 0 and viewing.stage == 0}
      on.click={editor.move_by(id, -1)}
    />
    <IconButton
      icon={icons.arrow_down}
      label="Move later"
      disabled={caption.number == desk.variant.steps.size and viewing.stage == desk.strips.size - 1}
      on.click={editor.move_by(id, 1)}
    />
    <IconButton
      icon={icons.scissors}
      label="Start a stage here"
      disabled={at == desk.variant.stages[viewing.stage].start}
      on.click={staging.start_at(id)}
    />
    if caption.step.action is :tune(pair) {
      <IconButton
        icon={icons.arrow_left_right}
        label="Swap its notes"
        on.click={desk.change_variant(it => it.set_action(id, :tune(Pair {
          from: pair.to,
          to: pair.from,
        })))}
      />
    }
    if caption.step.pin is not none {
      <IconButton
        icon={icons.pin_off}
        label="Put its label back"
        on.click={desk.change_variant(it => it.pin(id, none))}
      />
    }
    <IconButton
      class="end"
      icon={icons.trash_2}
      label="Delete step"
      on.click={editor.delete_selected()}
    />
  </div>
}
