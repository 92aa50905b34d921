// The Workshop's one draft, which the browser keeps, and what the player is painting it with.
import json { Json }
import storage
import extra/undo
import ../rules/bookmark { Bookmark }
import ../rules/design { Brush, Design, Name, name_from }
import ../rules/grid { Cell }
import ../saved_floors

// Its card goes by the code that the card has in the browser, where an update may not be saved yet.
data SavedDraft { code: Text, name: Text, card: Text? = none }
SavedDraft is Json

live saved = storage.slot(
  "draft",
  SavedDraft { code: Design.blank().code(), name: "" },
  on.outside_change: give_way_to_other_tab(),
)

pub live design = Design.from_code(@saved.value.code) else Design.blank()
pub live name = name_from(@saved.value.name)

live updates = saved_floors.shelf.log

// This alone says which card the draft has. Play, "Start from", Undo and another tab can change it.
// An update needn't, since a bookmark follows its card.
var bookmark = saved_bookmark()

// The code of the floor that's on the draft's card, which may no longer be on the shelf.
pub live card: Text? = @bookmark.map(it => @updates.shown_code(it))

fn saved_bookmark() -> Bookmark? { @updates.bookmark_stored(try @saved.value.card) }

fn card_to_save() -> Text? { @updates.stored_code(try @card) }

pub var brush = Brush.tile(:counter)
pub var mirrors = true

// What a step replaced. A stroke has only a design, so undoing it keeps the latest name and card.
type Step = stroke(Design) | start(design: Design, name: Name, card: Bookmark?)

var steps = undo.History<Step>.new(max_steps: Size.largest())

// The design as it was when the stroke that's under way began.
var before_stroke: Design? = none

pub live can_undo = @steps.can_undo() or (@before_stroke is some(before) and before != @design)

pub fn save(next: Design, next_name: Name) {
  @saved.set(SavedDraft { code: next.code(), name: next_name, card: card_to_save() })
}

// This is true if storage now has the draft as it is here.
pub fn save_again() -> Bool {
  if @saved.has_failed { save(@design, @name) } else { @saved.read_again() }
  not @saved.has_failed
}

// Once an update is saved, the card has another code in the browser.
pub fn save_card() {
  if @saved.value.card != card_to_save() { save(@design, @name) }
}

// The card that has the draft's own floor becomes the draft's card.
pub fn note_played() {
  if @card == @design.code() { return }
  @bookmark = @updates.bookmark(@design.code())
  save(@design, @name)
}

// The steps go, or Undo would erase the other tab's work.
fn give_way_to_other_tab() {
  @bookmark = saved_bookmark()
  @steps.clear()
  @before_stroke = none
}

pub fn choose(next: Brush) {
  end_stroke()
  @brush = next
}

pub fn set_mirror(is_on: Bool) { @mirrors = is_on }

pub fn rename(text: Str) { save(@design, name_from(text)) }

pub fn begin_stroke(cell: Cell) {
  end_stroke()
  @before_stroke = @design
  drag_over([cell])
}

pub fn drag_over(cells: [Cell]) {
  before = @before_stroke else return
  var next = copy @design
  for cell in cells {
    // An entrance that's dragged leaves no trail of carpet.
    if @brush == :entrance { next = copy before }
    next.paint(@brush, cell, @mirrors)
  }

  if next != @design { save(next, @name) }
}

pub fn end_stroke() {
  if @before_stroke.take() is some(before) and before != @design { @steps.record(:stroke(before)) }
}

pub fn start_from(model: Design, model_name: Name, model_card: Text? = none) {
  end_stroke()
  if model == @design and model_name == @name and model_card == @card { return }
  @steps.record(:start(@design, @name, @bookmark))
  @bookmark = model_card.map(code => @updates.bookmark(code))
  save(model, model_name)
}

pub fn take_back() {
  end_stroke()
  var step = Step.stroke(@design)
  if not @steps.undo(edit step) { return }
  match step {
    :stroke(before) => save(before, @name)
    :start(before, old_name, old_card) => {
      @bookmark = old_card
      save(before, old_name)
    }
  }
}
