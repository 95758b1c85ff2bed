// Scenes of signing in.
import server/scenarios {
  Checkpoint, checkpoint, count_writes_containing, set_disk_fault, wait, write_bytes,
}
import ./scenes { send, with_server }

with scenarios

test "a client gets nothing without a researcher's token" {
  with_server(() => {
    greeting = each("CELLS", "HELLO", "HELLO ", "HELLO ann", "HELLO ann-0123456789abcdeg")
    reply = write_bytes("stranger", "{greeting}\nCELLS\n", 1s)
    expect reply.bytes() == "ERR denied\n" and reply.is_closed()
  })
}

test "no token is logged, saved or sent back" {
  with_server(() => {
    (secret, since) = ("0123456789abcde", checkpoint())
    expect send("stranger", "HELLO ann-{secret}g") == "ERR denied"
    expect send("bo", "HELLO bo-{secret}f") == "ERR unknown"
    scenes.sign_in("visitor", "visitor")
    expect send("visitor", "SPLIT 1 10") == "OK 1 visitor split - - - 0 1 10"
    expect send("ann", "WITHDRAW 1") == "ERR forbidden visitor"
    set_disk_fault(:full)
    expect send("ann", "MERGE 9 10") == "ERR unsaved"

    expect since.places_reached("can't save") == [:log] and count_writes_containing("visitor") > 0
    expect Checkpoint {}.places_reached(secret).is_empty() and count_writes_containing(secret) == 0
  })
}

test "only a client that has signed in may stay silent" {
  with_server(() => {
    expect write_bytes("stranger", "", 1m).bytes() == "BYE idle\n"
    wait(1h, jumps: 10)
    expect send("ann", "FRAGMENTS c2") == "OK 8,9"
  })
}
