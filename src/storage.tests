// Whole sessions with the names of files.
import system { FakeDisk }
import ./helpers { reply_to, transcript }

with Fs, Disk, FileInfo, FileControl = FakeDisk.new()

test "a file has to be inside the working folder" {
  (verb, name) = (each("save", "load"), each("../up", "/top"))
  expect reply_to("{verb} {name}") == "refused: {name}.struts isn't inside the working folder"
}

test "a file in the working folder may be named with a dot for that folder" {
  expect reply_to("ball 0 0 0; save ./here") == "Saved 1 ball and 0 struts in ./here.struts.\n"
  expect reply_to("load {each("here", "./here", ".//here")}")
    == "Starting from 1 ball and 0 struts.\n"
  expect reply_to("ball 0 0 0; draw ./here") == "Drew 1 ball and 0 struts in ./here.svg.\n"
}

test "a # within a file's name is part of it" {
  script = """
    #Two towers
    sample pentagram; save tower #2; sample dodecahedron\t# the second; save tower#2
    draw tower#2 r1; load tower; load tower#2
    """
  expect transcript(script) == """
    Starting from 5 balls and 10 struts.
    Saved 5 balls and 10 struts in tower.struts.
    Starting from 20 balls and 30 struts.
    Saved 20 balls and 30 struts in tower#2.struts.
    Drew 20 balls and 30 struts in tower#2.svg.
    Starting from 5 balls and 10 struts.
    Starting from 20 balls and 30 struts.

    """
}
