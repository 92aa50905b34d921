// The Workshop's one draft, which the browser keeps, and what the player is painting it with.
import json { Json }
import storage
import extra/undo
import ../rules/design { Brush, Design, Name, name_from }
import ../rules/grid { Cell }
import ../saved_floors

data SavedDraft { code: Text, name: Text, card: Text? = none }
SavedDraft is Json

live saved = storage.slot(
  "draft",
  SavedDraft { code: Design.blank().code(), name: "" },
  on.outside_change: forget_own_work(),
)

pub live design = Design.from_code(@saved.value.code) else Design.blank()
pub live name = name_from(@saved.value.name)

// The code of the floor that's on the draft's card, which may no longer be on the shelf. What's
// saved is the code that the card has in storage, since an update may be waiting in this tab.
pub live card: Text? = if @new_card is none {
  @saved.value.card.map(code => saved_floors.changed.code_after(code))
} else {
  @new_card
}

// If such an update's old floor is played again, the saved code would lead to the wrong card.
var new_card: Text? = none

pub var brush = Brush.tile(:counter)
pub var mirrors = true

// What a step replaced. A stroke has only a design, so undoing it keeps the latest name and card.
type Step = stroke(Design) | start(design: Design, name: Name, card: Text?)

var steps = undo.History<Step>.new(max_steps: Size.largest())

// The design as it was when the stroke that's under way began.
var before_stroke: Design? = none

pub live can_undo = @steps.can_undo() or (@before_stroke is some(before) and before != @design)

pub fn save(next: Design, next_name: Name, next_card: Text?) {
  stored_card = next_card.map(code => saved_floors.changed.code_before(code))
  @new_card = none
  @saved.set(SavedDraft { code: next.code(), name: next_name, card: stored_card })
  if @card != next_card { @new_card = next_card }
}

// This is true if storage now has the draft as it is here.
pub fn save_again() -> Bool {
  if @saved.has_failed { save(@design, @name, @card) } else { @saved.read_again() }
  not @saved.has_failed
}

pub fn set_card(code: Text?) {
  if @card != code or @new_card is not none { save(@design, @name, code) }
}

// Otherwise Undo would erase another tab's work.
fn forget_own_work() {
  @new_card = none
  @steps.clear()
  @before_stroke = none
}

pub fn choose(next: Brush) {
  end_stroke()
  @brush = next
}

pub fn set_mirror(is_on: Bool) { @mirrors = is_on }

pub fn rename(text: Str) { save(@design, name_from(text), @card) }

pub fn begin_stroke(cell: Cell) {
  end_stroke()
  @before_stroke = @design
  drag_over([cell])
}

pub fn drag_over(cells: [Cell]) {
  before = @before_stroke else return
  var next = copy @design
  for cell in cells {
    // An entrance that's dragged leaves no trail of carpet.
    if @brush == :entrance { next = copy before }
    next.paint(@brush, cell, @mirrors)
  }

  if next != @design { save(next, @name, @card) }
}

pub fn end_stroke() {
  if @before_stroke.take() is some(before) and before != @design { @steps.record(:stroke(before)) }
}

pub fn start_from(model: Design, model_name: Name, model_card: Text? = none) {
  end_stroke()
  if model == @design and model_name == @name and model_card == @card { return }
  @steps.record(:start(@design, @name, @card))
  save(model, model_name, model_card)
}

pub fn take_back() {
  end_stroke()
  var step = Step.stroke(@design)
  if not @steps.undo(edit step) { return }
  match step {
    :stroke(before) => save(before, @name, @card)
    :start(before, old_name, old_card) => save(before, old_name, old_card)
  }
}

// An update changes the code of the draft's card, so the steps that bring that card back follow it.
pub fn note_updated(from: Str, to: Text) {
  var latest_first = List<Step>(), step = Step.stroke(@design)
  while @steps.undo(edit step) {
    latest_first.push(match step {
      :start(before, old_name, old_card) if old_card == from => :start(before, old_name, to)
      else => step
    })
  }

  for it in reverse latest_first { @steps.record(it) }
  if @new_card == from { set_card(to) }
}
