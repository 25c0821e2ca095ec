import system { FakeDisk }

with Fs, Disk, FileInfo, FileControl = FakeDisk.new()

const header = "name,latitude,longitude,supply\r\n"

test "each row is read once, wherever the pieces are cut" {
  text = header + "Grace,41,-83,60\r\n\nHope,42.5,-84,7\nA,0,0,0" + each("", "\n")
  io.save("p.csv", text)
  expect read_quickly<NamedSite, Site>("p.csv", each(1..50), Numbers.site)
    == places.parse_sites(text)
}

test "a file with a rare kind of row is still read" {
  name = each("Grace\nA,1,2,3\nChurch", "Long".repeat(overlap))
  io.save("p.csv", "{header}\"{name}\",41,-83,60\n")
  expect read_quickly<NamedSite, Site>("p.csv", 100, Numbers.site) is none
  expect read_sites("p.csv").name(0) == name
}

test "a file that isn't UTF-8 is refused" {
  io.save("p.csv", concat([header, "Caf", [0xe9], ",41,-83,60\n"]))
  expect read_sites("p.csv") fails io.Error { reason: :not_utf8, .. }
}
