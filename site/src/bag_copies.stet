// The browser's two copies of the best routes on the twelve. Either makes up for the other. A
// browser that's killed can lose a minute of saves to the main copy, but not to the spare.
import storage
import ./rules/bag { Bag, Purchase }

// A slot whose save has failed stops hearing other tabs, so a copy is read through one slot, and
// written through another. The keys are spelled out, so that the compiler guards what's under them.
live main_reader = storage.slot("bag", Bag {})
live main_writer = storage.slot("bag", Bag {})
live spare_reader = storage.slot("spare_bag", Bag {}, area: :unsent)
live spare_writer = storage.slot("spare_bag", Bag {}, area: :unsent, shows_notice: false)

// Each floor's best purchase in either copy.
pub live purchases = @main_reader.value.purchases(spare: @spare_reader.value)

pub fn read_again() {
  @main_reader.read_again()
  @spare_reader.read_again()
}

// Has each copy keep these purchases. This is true if both were saved.
pub fn write(all: [Purchase]) -> Bool {
  // After a failed save, `change` won't save over another tab's, but `set` will.
  @main_writer.set(@main_reader.value.keeping(all))
  @spare_writer.set(@spare_reader.value.keeping(all))
  not @main_writer.has_failed and not @spare_writer.has_failed
}
