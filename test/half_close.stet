// Has a client close only its sending side, which a scene can't. Its whole lines have to be
// answered, and the unfinished one mustn't be carried out.
import ./support/client { check_equal, receive_lines, send }
import ./support/lab { with_lab }
import ./support/volumes { sample }

fn main() {
  with_lab(sample, lab => lab.with_server(() => {
    editor = lab.connect()
    editor.add("WATCH c2\r\nMERGE 9 10\r\nFIND c3\r\nUNDO 1")
    Net.shutdown(editor)

    merge = "1 ann merge c2,c3 c4:#a23cf0:3 9-10"
    expected = "OK c2:#a23cf0:2\nCHANGED {merge}\nOK {merge}\nOK c4:#a23cf0:3"
    check_equal(receive_lines(editor, 4).join("\n"), expected)
    if editor.next() is not none { panic("the connection didn't end") }
    check_equal(send(lab.connect(), "EDIT 2"), "ERR missing 2")
  }))
}
