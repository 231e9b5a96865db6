// One design of a strip: its name, its tuning, its steps, the stages that they're taught in, and
// its test notes. Each edit's first claim names the fields that it may change, so the rest are
// kept, even one that's added later.
import json { Json }
import ./notes { Note }
import ./sequence { Action, Notice, Pin, Step, Wording }
import ./tuning { Tuning }

// Any more than this couldn't be read on the shortest strip.
pub const max_name = 48

pub type Name = Text where it.char_count() <= max_name

pub const max_stage_name = 32

pub type StageName = Text where it.char_count() <= max_stage_name

// `start` is how many steps come before the stage. It runs from there to where the next one starts.
pub data Stage is Json { key id: Int, name: StageName = "", start: Size }

pub type Variant {
  pub readonly name: Name,
  pub readonly tuning: Tuning = Tuning {},
  pub readonly steps: List<Step>,
  pub readonly stages: List<Stage> = [Stage { id: 1, start: 0 }],
  pub readonly test_notes: Set<Note> = Set(),
}
  // allow(slow-guard): a piano has 88 notes, so a sequence has a few hundred steps at most.
  claim every a in 0..@steps.size {
    every b in 0..@steps.size { a == b or @steps[a].id != @steps[b].id }
  }
  claim @stages.size > 0 and @stages[0].start == 0
  claim every stage in @stages { stage.start <= @steps.size }
  // allow(slow-guard): a lesson has fewer stages than steps.
  claim every b in 0..@stages.size {
    every a in 0..b {
      @stages[a].start <= @stages[b].start and @stages[a].id != @stages[b].id
    }
  }

pub Variant is Json

pub fn Variant.new(name: Name) -> Variant { Variant { name, steps: [] } }

pub fn Variant.rename(edit self, name: Name) {
  claim identical(self, Variant { ..old self, name })

  @name = name
}

pub fn Variant.title(self) -> Text {
  if @name.is_blank() { "Untitled" } else { @name.trim() }
}

// Such as "Stage 2 of 3 · Sharps". A variant's only stage has just its name, if any.
pub fn Variant.stage_title(self, stage: Size) -> Text {
  require stage < @stages.size

  name = @stages[stage].name.trim()
  if @stages.size == 1 { return name }
  place = "Stage {stage + 1} of {@stages.size}"
  if name.is_empty() { place } else { "{place} · {name}" }
}

pub fn Variant.notices(self) -> List<Notice?> {
  sequence.notices(@steps, @tuning.reference.fork.note, @test_notes)
}

pub fn Variant.position(self, id: Int) -> Size? { @steps.find_where(step => step.id == id) }

pub fn Variant.stage_position(self, id: Int) -> Size? {
  @stages.find_where(stage => stage.id == id)
}

// The position just past a stage's last step.
pub fn Variant.end_of(self, stage: Size) -> Size { @stages.get(stage + 1)?.start else @steps.size }

pub fn Variant.steps_in(self, stage: Size) -> [Step] {
  require stage < @stages.size

  @steps[@stages[stage].start..@end_of(stage)]
}

// The one stage that has the step at a position.
pub fn Variant.stage_of(self, at: Size) -> Size {
  require at < @steps.size
  claim result < @stages.size
  claim every stage in 0..@stages.size {
    (@stages[stage].start <= at < @end_of(stage)) == (stage == result)
  }

  @stages.find_last_where(stage => stage.start <= at) else panic("the first stage starts at 0")
}

// Steps hold no rates, so every rate follows the new tuning with nothing rewritten.
pub fn Variant.retune(edit self, tuning: Tuning) {
  claim identical(self, Variant { ..old self, tuning })

  @tuning = tuning
}

// Marks a note as a test note, or unmarks it if it's one already.
pub fn Variant.toggle_test_note(edit self, note: Note) {
  claim identical(self, Variant { ..old self, test_notes: @test_notes })
  claim every other: Note {
    (@test_notes.has(other) != (old @test_notes).has(other)) == (other == note)
  }

  if @test_notes.has(note) { _ = @test_notes.swap_remove(note) } else { @test_notes.add(note) }
}

fn unused_id(steps: [Step]) -> Int {
  claim every step in steps { step.id != result }

  var id = steps.size + 1
  while steps.any(step => step.id == id) { id += 1 }
  id
}

// The stages, once one of them has gained or lost steps.
fn resized(stages: [Stage], stage: Size, by: Int) -> List<Stage> {
  List.filled_by(stages.size, at => Stage {
    ..stages[at],
    start: stages[at].start + (if at > stage { by } else { 0 }),
  })
}

// Whether these are the other's stages, where `gains` has one more step, and `loses` one fewer.
spec fn Variant.has_stages_of(self, other: Variant, gains: Size?, loses: Size?) -> Bool {
  @stages.size == other.stages.size and every at, was in other.stages {
    @stages[at].id == was.id
      and @stages[at].name == was.name
      and @steps_in(at).size - other.steps_in(at).size
        == (if gains == at { 1 } else { 0 }) - (if loses == at { 1 } else { 0 })
  }
}

// Adds a step at a position in a stage, or at its end if that's past it, and returns the step's id.
pub fn Variant.insert(
  edit self,
  stage: Size,
  at: Size,
  action: Action,
  wording: Wording = "",
) -> ignorable Int {
  require stage < @stages.size
  spec place = min(old @stages[stage].start + at, old @end_of(stage))
  claim identical(self, Variant { ..old self, steps: @steps, stages: @stages })
  claim @steps == old @steps[..place] + [Step { id: result, action, wording }] + old @steps[place..]
  claim @has_stages_of(old self, stage, none)

  id = unused_id(@steps)
  @steps.insert(min(@stages[stage].start + at, @end_of(stage)), Step { id, action, wording })
  @stages = resized(@stages, stage, 1)
  id
}

// Adds a step at the end of the last stage, and returns its id.
pub fn Variant.append(edit self, action: Action, wording: Wording = "") -> ignorable Int {
  @insert(@stages.size - 1, @steps.size, action, wording: wording)
}

pub fn Variant.remove(edit self, id: Int) {
  claim identical(self, Variant { ..old self, steps: @steps, stages: @stages })
  claim every at, step in old @steps {
    if step.id == id {
      @steps == old @steps[..at] + old @steps[at + 1..]
        and @has_stages_of(old self, none, (old self).stage_of(at))
    }
  }

  claim if (old @steps).all(step => step.id != id) { self == old self }

  at = @position(id) else return
  @stages = resized(@stages, @stage_of(at), -1)
  _ = @steps.remove(at)
}

// Sends a step to a position in a stage, or to its end if that's past it.
pub fn Variant.move(edit self, id: Int, stage: Size, to: Size) {
  require stage < @stages.size
  claim identical(self, Variant { ..old self, steps: @steps, stages: @stages })
  claim is_permutation(@steps, old @steps)

  // The step lands where it was sent, and the others keep their order and their stages.
  claim every at, moved in old @steps {
    if moved.id == id {
      place = min(@stages[stage].start + to, @end_of(stage) - 1)
      @has_stages_of(old self, stage, (old self).stage_of(at))
        and @steps[place] == moved
        and @steps[..place] + @steps[place + 1..] == old @steps[..at] + old @steps[at + 1..]
    }
  }

  step = @steps[@position(id) else return]
  @remove(id)
  @steps.insert(min(@stages[stage].start + to, @end_of(stage)), step)
  @stages = resized(@stages, stage, 1)
}

pub fn Variant.reword(edit self, id: Int, wording: Wording) {
  claim identical(self, Variant { ..old self, steps: @steps })
  claim @steps
    == (old @steps).map(step => if step.id == id { Step { ..step, wording } } else { step })

  at = @position(id) else return
  @steps[at].wording = wording
}

pub fn Variant.set_action(edit self, id: Int, action: Action) {
  claim identical(self, Variant { ..old self, steps: @steps })
  claim @steps
    == (old @steps).map(step => if step.id == id { Step { ..step, action } } else { step })

  at = @position(id) else return
  @steps[at].action = action
}

pub fn Variant.pin(edit self, id: Int, pin: Pin?) {
  claim identical(self, Variant { ..old self, steps: @steps })
  claim @steps == (old @steps).map(step => if step.id == id { Step { ..step, pin } } else { step })

  at = @position(id) else return
  @steps[at].pin = pin
}

pub fn Variant.unpin_all(edit self) {
  claim identical(self, Variant { ..old self, steps: @steps })
  claim @steps.size == old @steps.size
  claim every at, was in old @steps {
    @steps[at].pin is none and @steps[at].action == was.action and @steps[at].wording == was.wording
  }

  @steps = @steps.map(step => Step { ..step, pin: none })
}

// Starts an unnamed stage at a step, which can't be the first of its own.
pub fn Variant.divide_at(edit self, at: Size, id: Int) {
  require at < @steps.size and @stages[@stage_of(at)].start < at
  require @stage_position(id) is none
  spec place = old @stage_of(at) + 1
  claim identical(self, Variant { ..old self, stages: @stages })
  claim @stages[..place] + @stages[place + 1..] == old @stages
  claim @stages[place] == Stage { id, name: "", start: at }

  @stages.insert(@stage_of(at) + 1, Stage { id, start: at })
}

pub fn Variant.add_stage(edit self, id: Int) {
  require @stage_position(id) is none
  spec place = old @stages.size
  claim identical(self, Variant { ..old self, stages: @stages })
  claim @stages.size == place + 1 and @stages[..place] == old @stages
  claim @steps_in(place).is_empty() and @stages[place].name == "" and @stages[place].id == id

  @stages.push(Stage { id, start: @steps.size })
}

pub fn Variant.rename_stage(edit self, stage: Size, name: StageName) {
  require stage < @stages.size
  claim identical(self, Variant { ..old self, stages: @stages })
  claim @stages
    == old @stages[..stage] + [Stage { ..old @stages[stage], name }] + old @stages[stage + 1..]

  @stages[stage].name = name
}

// The stage before takes this one's steps, and keeps its own name.
pub fn Variant.join_to_previous(edit self, stage: Size) {
  require 0 < stage < @stages.size
  claim identical(self, Variant { ..old self, stages: @stages })
  claim @stages == old @stages[..stage] + old @stages[stage + 1..]

  _ = @stages.remove(stage)
}

// A stage changes places with the one before, and each takes its name and its steps along.
pub fn Variant.swap_with_previous(edit self, stage: Size) {
  require 0 < stage < @stages.size
  claim identical(self, Variant { ..old self, steps: @steps, stages: @stages })
  claim @stages.size == old @stages.size
  claim every at in 0..@stages.size {
    was = if at == stage { at - 1 } else if at == stage - 1 { stage } else { at }
    @steps_in(at) == (old self).steps_in(was)
      and @stages[at].name == (old self).stages[was].name
      and @stages[at].id == (old self).stages[was].id
  }

  (earlier, later, end) = (@stages[stage - 1], @stages[stage], @end_of(stage))
  (start, middle) = (earlier.start, later.start)
  @steps = @steps[..start] + @steps[middle..end] + @steps[start..middle] + @steps[end..]
  @stages[stage - 1] = Stage { ..later, start }
  @stages[stage] = Stage { ..earlier, start: start + end - middle }
}

// The stages that change if this variant takes the place of another, which is one edit away. If
// the edit adds a stage, it's that one. If it takes a stage away, it's the one before.
pub fn Variant.stages_changed_from(self, other: Variant) -> List<Size> {
  claim every at in result { at < @stages.size }
  claim if @stages.size == other.stages.size {
    every at, stage in @stages {
      result.has(at)
        != (stage.id == other.stages[at].id
          and stage.name == other.stages[at].name
          and @steps_in(at) == other.steps_in(at))
    }
  } else {
    result.size == 1
  }

  shared = List.filled_by(min(@stages.size, other.stages.size), at => Size(at))
  if @stages.size != other.stages.size {
    // No edit adds a first stage, or takes it away.
    at = shared[1..].first_where(it => @stages[it].id != other.stages[it].id) else shared.size
    return [if @stages.size > other.stages.size { at } else { at - 1 }]
  }

  shared.filter(at => {
    (stage, was) = (@stages[at], other.stages[at])
    stage.id != was.id or stage.name != was.name or @steps_in(at) != other.steps_in(at)
  })
}
