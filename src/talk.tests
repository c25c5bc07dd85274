import system { FakeDisk }
import server/saved_state
import server/saved_state_disk
import ./fixtures { request_in, usual_shop }

with Fs, Disk, FileInfo, FileControl = FakeDisk.new()

fn reply_to(line: Str) -> Text { respond_or_put_off(usual_shop, request_in(line)) }

test "a job that can't be read isn't said not to exist" {
  var opened = saved_state_disk.open_in(database, "data")
  opened.fail_reads("unreadable")
  with saved_state.Store = edit opened {
    expect read_step("s", "unreadable", 1) == "ERR s try_again\n"
    expect read_step("s", "other", 1) == "ERR s no_such_job\n"
  }
}

test "a plan that can't be read isn't said not to exist, and the UNDO's id isn't used up" {
  var opened = saved_state_disk.open_in(database, "data")
  opened.fail_reads("unreadable")
  with saved_state.Store = edit opened {
    expect reply_to("UNDO u unreadable") == "ERR u try_again\n"
    expect reply_to("UNDO u other") == "ERR u no_such_plan\n"
  }
}
