// The Workshop's one draft, which the browser keeps, and what the player is painting it with.
import json { Json }
import storage
import extra/undo
import ../rules/design { Brush, Design, Name, name_from }
import ../rules/grid { Cell }

data SavedDraft { code: Text, name: Text, card: Text? = none }
SavedDraft is Json

live saved = storage.slot(
  "draft",
  SavedDraft { code: Design.blank().code(), name: "" },
  on.outside_change: forget_steps(),
)

pub live design = Design.from_code(@saved.value.code) else Design.blank()
pub live name = name_from(@saved.value.name)

// The code of the floor that's on the draft's card, which may no longer be on the shelf.
pub live card = @saved.value.card

pub var brush = Brush.tile(:counter)
pub var mirrors = true

// What a step replaced. A stroke has only a design, so undoing it keeps the latest name and card.
type Step = stroke(Design) | start(design: Design, name: Name, card: Text?)

var steps = undo.History<Step>.new(max_steps: Size.largest())

// The design as it was when the stroke that's under way began.
var before_stroke: Design? = none

pub live can_undo = @steps.can_undo() or (@before_stroke is some(before) and before != @design)

pub fn save(next: Design, next_name: Name, next_card: Text?) {
  @saved.set(SavedDraft { code: next.code(), name: next_name, card: next_card })
}

// Otherwise Undo would erase another tab's work.
fn forget_steps() {
  @steps.clear()
  @before_stroke = none
}

pub fn choose(next: Brush) {
  end_stroke()
  @brush = next
}

pub fn set_mirror(is_on: Bool) { @mirrors = is_on }

pub fn rename(text: Str) { save(@design, name_from(text), @card) }

pub fn begin_stroke(cell: Cell) {
  end_stroke()
  @before_stroke = @design
  drag_over([cell])
}

pub fn drag_over(cells: [Cell]) {
  before = @before_stroke else return
  var next = copy @design
  for cell in cells {
    // An entrance that's dragged leaves no trail of carpet.
    if @brush == :entrance { next = copy before }
    next.paint(@brush, cell, @mirrors)
  }

  if next != @design { save(next, @name, @card) }
}

pub fn end_stroke() {
  if @before_stroke.take() is some(before) and before != @design { @steps.record(:stroke(before)) }
}

pub fn start_from(model: Design, model_name: Name, model_card: Text? = none) {
  end_stroke()
  if model == @design and model_name == @name and model_card == @card { return }
  @steps.record(:start(@design, @name, @card))
  save(model, model_name, model_card)
}

pub fn take_back() {
  end_stroke()
  var step = Step.stroke(@design)
  if not @steps.undo(edit step) { return }
  match step {
    :stroke(before) => save(before, @name, @card)
    :start(before, old_name, old_card) => save(before, old_name, old_card)
  }
}

// From now on, the draft's card is the one that has its floor.
pub fn note_played() {
  if @card != @design.code() { save(@design, @name, @design.code()) }
}

// An update changes the code of the draft's card, so the steps that bring that card back follow it.
pub fn note_updated() {
  var latest_first = List<Step>(), step = Step.stroke(@design)
  while @steps.undo(edit step) {
    latest_first.push(match step {
      :start(before, old_name, old_card) if old_card == @card =>
        :start(before, old_name, @design.code())
      else => step
    })
  }

  for it in reverse latest_first { @steps.record(it) }
  note_played()
}
