// One design of a strip: its name, its tuning and its steps.
import json { Json }
import ./notes { Note }
import ./sequence { Action, Pin, Step, Wording }
import ./tuning { Tuning }

// Any more than this couldn't be read on the shortest strip.
pub const max_name = 48

pub type Name = Text where it.char_count() <= max_name

pub type Variant {
  pub readonly name: Name,
  pub readonly tuning: Tuning = Tuning {},
  pub readonly steps: List<Step>,
}
  // allow(slow-guard): a piano has 88 notes, so a sequence has a few hundred steps at most.
  claim every a in 0..@steps.size {
    every b in 0..@steps.size { a == b or @steps[a].id != @steps[b].id }
  }

pub Variant is Json

pub fn Variant.new(name: Name) -> Variant { Variant { name, steps: [] } }

pub fn Variant.rename(edit self, name: Name) {
  claim @name == name and @tuning == old @tuning and @steps == old @steps

  @name = name
}

pub fn Variant.title(self) -> Text {
  if @name.is_blank() { "Untitled" } else { @name.trim() }
}

pub fn Variant.flags(self) -> List<Note?> { sequence.flags(@steps, @tuning.reference.fork.note) }

pub fn Variant.position(self, id: Int) -> Size? { @steps.find_where(step => step.id == id) }

// Steps hold no rates, so every rate follows the new tuning with nothing rewritten.
pub fn Variant.retune(edit self, tuning: Tuning) {
  claim @tuning == tuning
  claim @steps == old @steps and @name == old @name

  @tuning = tuning
}

fn unused_id(steps: [Step]) -> Int {
  claim every step in steps { step.id != result }

  var id = steps.size + 1
  while steps.any(step => step.id == id) { id += 1 }
  id
}

// Adds a step at a position, or at the end if that's past it, and returns the step's id.
pub fn Variant.insert(edit self, at: Size, action: Action, wording: Wording = "") -> ignorable Int {
  spec place = min(at, old @steps.size)
  claim @tuning == old @tuning and @name == old @name
  claim @steps == old @steps[..place] + [Step { id: result, action, wording }] + old @steps[place..]

  id = unused_id(@steps)
  @steps.insert(min(at, @steps.size), Step { id, action, wording })
  id
}

pub fn Variant.remove(edit self, id: Int) {
  claim @tuning == old @tuning and @name == old @name
  claim every at, step in old @steps {
    if step.id == id { @steps == old @steps[..at] + old @steps[at + 1..] }
  }

  claim if (old @steps).all(step => step.id != id) { @steps == old @steps }

  _ = @steps.remove(@position(id) else return)
}

pub fn Variant.move(edit self, id: Int, to: Size) {
  claim @tuning == old @tuning and @name == old @name
  claim is_permutation(@steps, old @steps)

  // The step lands where it was sent, and the others keep their order.
  spec place = min(to, old @steps.size - 1)
  claim every at, moved in old @steps {
    if moved.id == id {
      @steps[place] == moved
        and @steps[..place] + @steps[place + 1..] == old @steps[..at] + old @steps[at + 1..]
    }
  }

  step = @steps.remove(@position(id) else return)
  @steps.insert(min(to, @steps.size), step)
}

pub fn Variant.reword(edit self, id: Int, wording: Wording) {
  claim @tuning == old @tuning and @name == old @name
  claim @steps
    == (old @steps).map(step => if step.id == id { Step { ..step, wording } } else { step })

  at = @position(id) else return
  @steps[at].wording = wording
}

pub fn Variant.set_action(edit self, id: Int, action: Action) {
  claim @tuning == old @tuning and @name == old @name
  claim @steps
    == (old @steps).map(step => if step.id == id { Step { ..step, action } } else { step })

  at = @position(id) else return
  @steps[at].action = action
}

pub fn Variant.pin(edit self, id: Int, pin: Pin?) {
  claim @tuning == old @tuning and @name == old @name
  claim @steps == (old @steps).map(step => if step.id == id { Step { ..step, pin } } else { step })

  at = @position(id) else return
  @steps[at].pin = pin
}

pub fn Variant.unpin_all(edit self) {
  claim @tuning == old @tuning and @name == old @name
  claim @steps.size == old @steps.size
  claim every at, was in old @steps {
    @steps[at].pin is none and @steps[at].action == was.action and @steps[at].wording == was.wording
  }

  @steps = @steps.map(step => Step { ..step, pin: none })
}
