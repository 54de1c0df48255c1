// Whole sessions with `sample`.
import system { FakeDisk }
import ./helpers { reply_to }

with Fs, Disk, FileInfo, FileControl = FakeDisk.new()

test "each sample has the counts that its solid should, and only two have faults" {
  (name, counts, fault) = each(
    ("buckyball", "60 balls and 90 struts", none),
    ("dodecahedron", "20 balls and 30 struts", none),
    ("hyperdodecahedron", "330 balls and 620 struts", none),
    ("starburst", "33 balls and 102 struts", none),
    ("triacontahedron", "32 balls and 60 struts", none),
    ("pentagram", "5 balls and 10 struts", some("Warning: struts that cross: 5\n")),
    ("spire", "15 balls and 29 struts", some("OPEN: 5 struts miss their balls.\n")),
  )
  findings = reply_to("sample {name}; check")
  expect findings.starts_with("{counts} in 1 part,") and reply_to("sample").contains(name)
  if fault is some(text) {
    expect findings.contains(text)
  } else {
    expect findings.ends_with("every loop closes.\n")
  }
}
