// The Workshop's one draft, which the browser keeps, and what the player is painting it with.
import json { Json }
import storage
import extra/undo
import ../rules/bookmark { Bookmark }
import ../rules/design { Brush, Design, Name, name_from }
import ../rules/grid { Cell }
import ../saved_floors

// Its card goes by the code that the card has in the browser, where an update may not be saved yet.
data SavedDraft { code: Text, name: Text, card: Text? = none }
SavedDraft is Json

live saved = storage.slot(
  "draft",
  SavedDraft { code: Design.blank().code(), name: "" },
  on.outside_change: give_way_to_other_tab(),
)

pub live design = Design.from_code(@saved.value.code) else Design.blank()
pub live name = name_from(@saved.value.name)

live updates = saved_floors.shelf.log

// This alone says which card the draft has, and only `save` and another tab's save change it. An
// update needn't, since a bookmark follows its card.
var bookmark = saved_bookmark()

// The code of the floor that's on the draft's card, which may no longer be on the shelf.
pub live card: Text? = code_at(@bookmark)

fn code_at(mark: Bookmark?) -> Text? { @updates.shown_code(try mark) }

fn saved_bookmark() -> Bookmark? { @updates.bookmark_stored(try @saved.value.card) }

pub var brush = Brush.tile(:counter)
pub var mirrors = true

// What a step replaced. A stroke has only a design, so undoing it keeps the latest name and card.
type Step = stroke(Design) | start(design: Design, name: Name, card: Bookmark?)

var steps = undo.History<Step>.new(max_steps: Size.largest())

// The design as it was when the stroke that's under way began.
var before_stroke: Design? = none

pub live can_undo = @steps.can_undo() or (@before_stroke is some(before) and before != @design)

pub fn save(next: Design, next_name: Name, next_card: Text?) {
  @bookmark = next_card.map(code => @updates.bookmark(code))
  stored_card = next_card.map(code => @updates.stored_code(code))
  @saved.set(SavedDraft { code: next.code(), name: next_name, card: stored_card })
}

// This is true if storage now has the draft as it is here.
pub fn save_again() -> Bool {
  if @saved.has_failed { save(@design, @name, @card) } else { @saved.read_again() }
  not @saved.has_failed
}

pub fn set_card(code: Text) {
  if @card != code or has_unsaved_card() { save(@design, @name, code) }
}

// Once the updates are saved, the browser knows each card by the same code as this tab does.
pub fn save_card() {
  if @saved.value.card != @card or has_unsaved_card() { save(@design, @name, @card) }
}

fn has_unsaved_card() -> Bool { @bookmark?.is_unsaved else false }

// The steps go, or Undo would erase the other tab's work.
fn give_way_to_other_tab() {
  @bookmark = saved_bookmark()
  @steps.clear()
  @before_stroke = none
}

pub fn choose(next: Brush) {
  end_stroke()
  @brush = next
}

pub fn set_mirror(is_on: Bool) { @mirrors = is_on }

pub fn rename(text: Str) { save(@design, name_from(text), @card) }

pub fn begin_stroke(cell: Cell) {
  end_stroke()
  @before_stroke = @design
  drag_over([cell])
}

pub fn drag_over(cells: [Cell]) {
  before = @before_stroke else return
  var next = copy @design
  for cell in cells {
    // An entrance that's dragged leaves no trail of carpet.
    if @brush == :entrance { next = copy before }
    next.paint(@brush, cell, @mirrors)
  }

  if next != @design { save(next, @name, @card) }
}

pub fn end_stroke() {
  if @before_stroke.take() is some(before) and before != @design { @steps.record(:stroke(before)) }
}

pub fn start_from(model: Design, model_name: Name, model_card: Text? = none) {
  end_stroke()
  if model == @design and model_name == @name and model_card == @card { return }
  @steps.record(:start(@design, @name, @bookmark))
  save(model, model_name, model_card)
}

pub fn take_back() {
  end_stroke()
  var step = Step.stroke(@design)
  if not @steps.undo(edit step) { return }
  match step {
    :stroke(before) => save(before, @name, @card)
    :start(before, old_name, old_card) => save(before, old_name, code_at(old_card))
  }
}
