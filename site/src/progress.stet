// The player's best route on each floor, which the browser keeps.
import storage
import ./rules/bag { Bag, Purchase }
import ./rules/departments { FloorNumber, top_floor }

// The routes are saved twice, so that either copy makes up for the other. A browser that's killed
// can lose a minute of saves to the first, but not to `:unsent`.
live saved = storage.slot("bag", Bag {})
live spare = storage.slot("spare_bag", Bag {}, area: :unsent)

// A slot whose save has failed stops hearing other tabs, so the saving has slots of its own.
live saver = storage.slot("bag", Bag {})
live spare_saver = storage.slot("spare_bag", Bag {}, area: :unsent, shows_notice: false)

// All that the last save should have held, if it failed.
var unsaved = List<Purchase>()

// A tie goes to the later one here. A stored purchase that the failed save didn't have is newer.
live known =
  @unsaved + @saved.value.purchases(spare: @spare.value).filter(it => not @unsaved.has(it))

pub live purchases = Bag {}.keeping(@known).purchases()

// Each copy also gets any route that it had lost, or that couldn't be saved before.
pub fn record(purchase: Purchase) {
  // A made floor's purchase has no place in a bag, but it's a chance to save those that wait.
  if purchase.venue is :made(_) and @unsaved.is_empty() { return }

  // A tab that was frozen may have missed another's save.
  @saved.read_again()
  @spare.read_again()
  all = @known + [purchase]

  // After a failed save, `change` won't save over another tab's, but `set` will.
  @saver.set(@saved.value.keeping(all))
  @spare_saver.set(@spare.value.keeping(all))
  @unsaved = if @saver.has_failed or @spare_saver.has_failed { all } else { [] }
}

pub fn best_on(floor_number: FloorNumber) -> Purchase? {
  @purchases.first_where(purchase => purchase.venue == :numbered(floor_number))
}

pub fn first_unfinished_floor() -> FloorNumber? {
  for floor_number in 1..=top_floor {
    if best_on(floor_number) is none { return floor_number }
  }

  none
}
