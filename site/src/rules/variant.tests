import ./sequence { Pair }

test "moving a step ahead of its source flags it" {
  var made = Variant("Test")
  octave = made.append(:tune(Pair { from: 49, to: 37 }))
  fourth = made.append(:tune(Pair { from: 37, to: 42 }))
  made.move(fourth, stage: 0, to: 0)
  expect made.notices() == [some(:flag(37)), none]
  made.move(octave, stage: 0, to: 0)
  expect made.notices() == [none, none]
  made.remove(octave)
  expect made.notices() == [some(:flag(37))]
}

test "a variant reads back as it was saved" (made: Variant) {
  expect json.try_decode<Variant>(json.encode(made)) == made
}

test "saved steps that share an id are refused" {
  text = `{"name":"x","steps":[{"id":1,"action":{"remind":4}},{"id":2,"action":{"remind":5}}]}`
  expect json.try_decode<Variant>(text) is not none
  expect json.try_decode<Variant>(text.replace(`"id":2`, `"id":1`)) is none
}

test "a file from before stages has one, with no name" {
  text = `{"name":"x","steps":[{"id":1,"action":{"remind":4}}]}`
  opened = json.decode<Variant>(text)
  expect opened.stages.map(stage => stage.name) == [""] and opened.steps_in(0).size == 1
}

fn with_test_notes(listed: Str) -> Variant? {
  json.try_decode<Variant>(`{"name":"x","steps":[],"test_notes":[` + listed + `]}`)
}

test "a file from before test notes has none, and one that marks no real key is refused" {
  expect json.decode<Variant>(`{"name":"x","steps":[]}`).test_notes.size == 0
  expect with_test_notes("1,88")?.test_notes == Set.of([Note(88), Note(1)])
  expect with_test_notes(each("0", "89")) is none
}

test "a second toggle unmarks just that note" {
  var made = Variant("Test")
  for note in [33, 21, 45, 33] { made.toggle_test_note(note) }
  expect made.test_notes == Set.of([Note(21), Note(45)])
}

fn with_stages(stages: Str) -> Variant? {
  steps = `[{"id":1,"action":{"remind":4}},{"id":2,"action":{"remind":5}}]`
  json.try_decode<Variant>(`{"name":"x","steps":` + steps + `,"stages":[` + stages + `]}`)
}

test "saved stages are refused if they'd lose or repeat a step, share an id or have a long name" {
  good = `{"id":1,"start":0},{"id":2,"start":1,"name":"N"},{"id":3,"start":2}`
  expect with_stages(good.replace("N", "é".repeat(32))) is not none
  expect with_stages(good.replace("N", "é".repeat(33))) is none
  expect with_stages("") is none
  expect with_stages(good.replace(`"start":0`, `"start":1`)) is none
  expect with_stages(good.replace(`"start":2`, `"start":0`)) is none
  expect with_stages(good.replace(`"start":2`, `"start":3`)) is none
  expect with_stages(good.replace(`"id":3`, `"id":1`)) is none
}

type Edit = insert | remove | move | divide | add | rename | join | swap

// A stage in a plain model, which keeps a list of step ids for each.
data Run { name: Text = "", ids: List<Int> = [] }

test "stages agree with a list of lists, through any edits" (edits: [(Edit, u8, u8, u8); 40]) {
  var made = Variant("Test"), runs: List<Run> = [Run {}]
  for _ in 0..6 { runs[0].ids.push(made.append(:remind(49))) }
  for turn, (kind, first, second, third) in edits {
    stage = Int(first) % runs.size
    ids = copy runs[stage].ids
    at = Int(second) % (ids.size + 1)
    match kind {
      :remove if at < ids.size => made.remove(runs[stage].ids.remove(at))
      :move if at < ids.size => {
        (id, to) = (runs[stage].ids.remove(at), Int(third) % runs.size)
        place = Int(third) / 8 % (runs[to].ids.size + 1)
        made.move(id, to, place)
        runs[to].ids.insert(place, id)
      }
      :divide if 0 < at < ids.size => {
        made.divide_at(runs[..stage].sum(run => run.ids.size) + at, id: turn + 2)
        runs[stage].ids.truncate(at)
        runs.insert(stage + 1, Run { ids: ids[at..] })
      }
      :add => {
        made.add_stage(id: turn + 2)
        runs.push(Run {})
      }
      :rename => {
        made.rename_stage(stage, "{third}")
        runs[stage].name = "{third}"
      }
      :join if stage > 0 => {
        made.join_to_previous(stage)
        runs[stage - 1].ids += ids
        _ = runs.remove(stage)
      }
      :swap if stage > 0 => {
        made.swap_with_previous(stage)
        runs.swap(stage, stage - 1)
      }
      else => runs[stage].ids.insert(at, made.insert(stage, at, :remind(49)))
    }

    expect runs == List.filled_by(made.stages.size, place => Run {
      name: made.stages[place].name,
      ids: made.steps_in(place).map(step => step.id),
    })
  }

  expect json.try_decode<Variant>(json.encode(made)) == made
}
