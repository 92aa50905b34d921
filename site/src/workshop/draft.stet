// The Workshop's one draft, which the browser keeps, and what the player is painting it with.
import json { Json }
import storage
import extra/undo
import ../rules/design { Brush, Design, Name, name_from }
import ../rules/grid { Cell }

data SavedDraft { code: Text, name: Text }
SavedDraft is Json

live saved = storage.slot(
  "draft",
  SavedDraft { code: Design.blank().code(), name: "" },
  on.outside_change: forget_steps(),
)

pub live design = Design.from_code(@saved.value.code) else Design.blank()
pub live name = name_from(@saved.value.name)

pub var brush = Brush.tile(:counter)
pub var mirrors = true

// What a step replaced. A stroke has no name here, so undoing it keeps one that was typed since.
data Step { design: Design, name: Name? = none }

var steps = undo.History<Step>.new(max_steps: Size.largest())

// The design as it was when the stroke that's under way began.
var before_stroke: Design? = none

pub live can_undo = @steps.can_undo() or (@before_stroke is some(before) and before != @design)

pub fn save(next: Design, next_name: Name) {
  @saved.set(SavedDraft { code: next.code(), name: next_name })
}

// Otherwise Undo would erase another tab's work.
fn forget_steps() {
  @steps.clear()
  @before_stroke = none
}

pub fn choose(next: Brush) {
  end_stroke()
  @brush = next
}

pub fn set_mirror(is_on: Bool) { @mirrors = is_on }

pub fn rename(text: Str) { save(@design, name_from(text)) }

pub fn begin_stroke(cell: Cell) {
  end_stroke()
  @before_stroke = @design
  drag_over([cell])
}

pub fn drag_over(cells: [Cell]) {
  before = @before_stroke else return
  var next = copy @design
  for cell in cells {
    // An entrance that's dragged leaves no trail of carpet.
    if @brush == :entrance { next = copy before }
    next.paint(@brush, cell, @mirrors)
  }

  if next != @design { save(next, @name) }
}

pub fn end_stroke() {
  if @before_stroke.take() is some(before) and before != @design {
    @steps.record(Step { design: before })
  }
}

pub fn start_from(model: Design, model_name: Name) {
  end_stroke()
  if model == @design and model_name == @name { return }
  @steps.record(Step { design: @design, name: @name })
  save(model, model_name)
}

pub fn take_back() {
  end_stroke()
  var step = Step { design: @design }
  if @steps.undo(edit step) { save(step.design, step.name else @name) }
}
