// Starts a second server on a folder that's in use. It has to exit, and leave the first working.
import ./support/client { check_equal, send }
import ./support/lab { free_port, with_lab }
import ./support/volumes { sample }

fn main() {
  with_lab(sample, lab => lab.with_server(() => {
    editor = lab.connect()
    lab.check_refused_start(free_port(1), exit_code: 3)
    check_equal(send(editor, "MERGE 9 10"), "OK 1 ann merge c2,c3 c4:#a23cf0:3 9-10")
  }))
}
