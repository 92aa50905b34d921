// Every screen opens at its top, where its picture is. Whatever opened it may have been far down
// the last one.
import router

pub fn to_top() { Window.scroll("html", 0, 0) }

// After a reload, Back or Forward, the runtime takes a frame to scroll to where the page last was.
task overrule_restored_position {
  restart on router.url

  to_top()
  for _ in 0..2 { _ = await Window.next_frame() }
  to_top()
}
