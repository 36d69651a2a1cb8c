// Scenes with lines that are too long.
import server/scenarios { wait, write_bytes }
import ./relay { receive, replay_at_dawn, send, with_four_rooms }
import ./seed_4 { with_night }

const too_long = "error line_too_long that line is too long\n"

test "a line that's a little too long is only refused" with scenarios {
  with_night(() => {
    view = send("ayu", "look\n")
    expect view.starts_with("room lorong\ndoorway ")
    expect send("ayu", "say {"a".repeat(509)}\nlook\n") == too_long + view
    expect receive("budi") == ""

    longest = "b".repeat(508)
    expect send("ayu", "say {longest}\n") == "said say {longest}\n"
    replay = replay_at_dawn("budi")
    expect replay.count(" spoke ") == 1 and not replay.contains("aaa")
    expect receive("ayu").ends_with("replay done\n")
  })
}

test "no part of a line of 4,096 bytes is acted on, and it doesn't hold up the next step"
    with scenarios {
  with_night(() => {
    reply = send("ayu", "say halo{" ".repeat(4_084)}quit{each("\n", "\r\n")}go attic-hatch\n")
    expect reply.starts_with("{too_long}room loteng\n") and reply.count("error ") == 1
    expect receive("budi") == ""
  })
}

test "a line of over 4,096 bytes closes the connection" with scenarios {
  with_night(() => {
    reply = write_bytes("ayu", "say halo{" ".repeat(4_085)}quit\ngo attic-hatch\n", 1s)
    expect reply.bytes() == too_long and reply.is_closed()
    expect receive("budi") == "party budi\n"
  })
}

test "a first line of over 512 bytes closes the connection" with scenarios {
  with_four_rooms(() => {
    expect send("ayu", "{"join rumah ayu".pad_end(512)}\n") == "party ayu\n"
    reply = write_bytes("budi", "{"join rumah budi".pad_end(513)}\n", 1s)
    expect reply.bytes() == too_long and reply.is_closed()
  })
}

test "a line that's too long counts as one short one for the player's pace" with scenarios {
  with_four_rooms(() => {
    _ = send("ayu", "join rumah ayu\n")
    expect send("ayu", "{"a".repeat(each(513, 4_096))}\n".repeat(22)) == too_long.repeat(20)
    wait(1s)
    expect receive("ayu") == too_long.repeat(2)
  })
}
